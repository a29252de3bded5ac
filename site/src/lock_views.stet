// What the Decision screen shows until the scores are locked.
import calls { Seen }
import icons { Icon }
import widgets/dialog
import ../../src/locking { Readiness }
import ../../src/rounds { Overview }
import ./second_look_views { SecondLookButton }

pub view BeforeLock(round: Overview, readiness: Readiness) {
  <div class="card stack sealed">
    <hgroup>
      <h2><Icon name={icons.eye_off}/>"The scores are sealed"</h2>
      <p>
        if readiness.second_look is none {
          "Nobody sees anyone else's score, not even the curator, until the scores are locked."
        } else {
          "Those who scored a disputed proposal see its first scores, without names. Nobody sees any more of anyone else's, not even the curator, until the scores are locked."
        }
        " The whole panel then sees where each proposal has landed, and why."
      </p>
    </hgroup>
    <Checklist round_id={round.id} readiness={readiness}/>
    if readiness.second_look is none {
      <p class="muted second-look-offer">
        "In a second look, those who scored a disputed proposal would see its scores and notes, without names, and could narrow its range."
      </p>
    }
    if round.may_run {
      <CuratorButtons round_id={round.id} readiness={readiness}/>
    }
  </div>
}

view Checklist(round_id: Text, readiness: Readiness) {
  live scores = readiness.scores

  <ul class="list checklist" aria-label="Before the lock">
    if readiness.proposals.is_empty() {
      <li><p class="status danger">"There are no proposals yet."</p></li>
    } else if readiness.unscored.is_empty() {
      <li><p class="status success">"Every proposal has a score."</p></li>
    }
    <Concern tone="danger" round_id={round_id} numbers={readiness.unscored}>
      "Each proposal needs a score, and these have none"
    </Concern>
    <Concern tone="warning" round_id={round_id} numbers={readiness.scored_once}>
      "These have just one score, so their ranges will look surer than they are"
    </Concern>
    if readiness.second_look?.scores is some(second) {
      if second.wanted > 0 {
        <li>
          <p
            class="status"
            class.warning={second.given < second.wanted}
            class.success={second.given == second.wanted}
          >
            "The panel has given {second.given} of its {second.wanted} second scores."
          </p>
        </li>
      }
    } else if @scores.given < @scores.wanted {
      <li>
        <p class="status warning">
          "The panel has given {@scores.given} of its {@scores.wanted} scores."
        </p>
      </li>
    } else if @scores.given > 0 {
      <li><p class="status success">"Every reviewer has finished."</p></li>
    }
    if @scores.outdated > 0 {
      <li>
        <p class="status warning">
          "{@scores.outdated.with_noun("score dates", "scores date")} from before an edit to the proposal."
        </p>
      </li>
    }
  </ul>
}

view Concern(tone: Literal, round_id: Text, numbers: List<Int>, children: view()) {
  if not numbers.is_empty() {
    <li>
      <p class="status {tone}">
        <span>
          children()
          for i, number in numbers key number {
            if i == 0 { ": " } else { ", " }
            <a href="/rounds/{round_id}/proposals/{number}" aria-label="Proposal {number}">
              "{number}"
            </a>
          }
          "."
        </span>
      </p>
    </li>
  }
}

view CuratorButtons(round_id: Text, readiness: Readiness) {
  live is_ready = not readiness.proposals.is_empty() and readiness.unscored.is_empty()

  action lock() {
    skip if running

    seen = copy readiness
    if await dialog.confirm("Lock the scores?", warning(seen), accept: "Lock for good") {
      // allow(unchecked-edit): Scores keep arriving, so they decide on what the question says.
      await Server.locking.lock(round_id, Seen.of(seen))
    }
  }

  <div class="row">
    <button class="primary" disabled={not @is_ready} on.click={lock()}>
      <Icon name={icons.lock}/>
      "Lock the scores"
    </button>
    if readiness.second_look is none {
      <SecondLookButton round_id={round_id} readiness={readiness} disabled={not @is_ready}/>
    }
  </div>
}

fn warning(readiness: Readiness) -> Text {
  proposals = readiness.proposals.size.with_noun("proposal", "proposals")
  grains = readiness.grains.with_noun("grain", "grains")
  missing = readiness.second_look.map(look => look.scores.wanted - look.scores.given)
  second = missing.map(
    count => " {count.with_noun("second score is", "second scores are")} missing."
  ) else ""
  "{proposals} will compete for {grains}, with {readiness.scores.given} of {readiness.scores.wanted} scores in.{second} After this, nobody can change a score, a tie, a proposal or the number of grains."
}
