// Opening a second look, and showing what's disputed.
import calls { Seen }
import icons { Icon }
import widgets/dialog
import ../../src/locking { Readiness }
import ../../src/second_look { Dispute }

pub view SecondLookButton(round_id: Text, readiness: Readiness, disabled: Bool) {
  action open() {
    skip if running

    missing = readiness.scores.wanted - readiness.scores.given
    detail = "{missing.with_noun("score is", "scores are")} missing. After this, nobody can give or change a first score, or enter or edit a proposal. Those who scored a disputed proposal will see its scores and notes, without names. This can't be undone."
    if await dialog.confirm("Open the second look?", detail, accept: "Open for good") {
      // allow(unchecked-edit): Scores keep arriving, so they decide on what the question says.
      await Server.second_look.open(round_id, Seen.of(missing))
    }
  }

  <button disabled={disabled} on.click={open()}>
    <Icon name={icons.eye}/>
    "Open a second look"
  </button>
}

pub view SecondLookNotice(disputed: Int) {
  <p class="alert second-look-notice">
    <span>
      <strong>"The second look is open."</strong>
      if disputed == 0 {
        " Nothing is disputed, so no second scores are wanted."
      } else {
        " {disputed.with_noun("proposal is", "proposals are")} disputed, with first scores 2 or more apart."
      }
    </span>
  </p>
}

pub view FirstScores(dispute: Dispute) {
  <section class="first-scores">
    <h3>"Disputed"</h3>
    <p class="muted">
      "Its first scores are 2 or more apart, and only those who gave one see them. "
      "{dispute.second_scores.given} of {dispute.second_scores.wanted} second scores are in."
    </p>
    if dispute.first_assessments is some(firsts) {
      <ul class="list" aria-label="First scores and notes">
        for i, first in firsts key i {
          <li>
            <div>
              if first.note.is_blank() {
                <p class="muted">"No note"</p>
              } else {
                <p class="prose">{first.note}</p>
              }
            </div>
            <strong class="score">"{first.score}"</strong>
          </li>
        }
      </ul>
    }
  </section>
}
