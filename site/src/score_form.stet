// Where a reviewer gives a proposal its first score, or its second.
import calls
import editing { Draft }
import router
import widgets/toasts
import ../../share/cutoff { highest_score, lowest_score }
import ../../src/proposals { Opened }
import ../../src/scoring
import ../../src/second_look
import ../../src/state { Assessment }
import ./layout { LongField }

pub view ScoreForm(round_id: Text, proposal: Opened, is_final: Bool) {
  live revision = calls.deciding_on(proposal.revision)
  var draft = Draft.of(proposal.own_first)

  <form
    edits={edit @draft}
    key={proposal.number}
    on.submit={
      await Server.scoring.give(round_id, proposal.number, @revision.seen, form)
      toasts.show("Your score for proposal {proposal.number} has been saved.", kind: :success)
      move_on(round_id, proposal)
    }
  >
    if proposal.own_status is :outdated {
      <p class="alert warning">
        "This has been edited since you scored it. Read it again, and save your score."
      </p>
    }
    if is_final {
      <p class="alert warning">
        "This has no score left. It takes just one, which can't then be changed."
      </p>
    }
    <fieldset>
      <legend>"Your score"</legend>
      <Scale draft={edit @draft} low={lowest_score} high={highest_score}/>
      <div class="anchors muted"><span>"Not worth a grain"</span><span>"Outstanding"</span></div>
    </fieldset>
    <LongField
      label="Your note"
      hint="Your score and note are private until the lock. The panel then sees them, with your name. A second look may show them sooner, without your name, to the others who scored this."
      value={edit @draft.note}
    />
    <footer><button class="primary">"Save score"</button></footer>
  </form>
}

// `firsts` come lowest first.
pub view SecondScoreForm(
  round_id: Text,
  proposal: Opened,
  firsts: List<Assessment>,
  saved: Assessment?,
) {
  live first_scores = calls.deciding_on(Int(firsts.size))
  live low = firsts[0].score
  live high = firsts[firsts.size - 1].score
  var draft = Draft.of(saved)

  <form
    edits={edit @draft}
    key={proposal.number}
    on.submit={
      await Server.second_look.give(round_id, proposal.number, @first_scores.seen, form)
      toasts.show(
        "Your second score for proposal {proposal.number} has been saved.",
        kind: :success,
      )
      move_on(round_id, proposal)
    }
  >
    <fieldset>
      <legend>"Your second score, from {@low} to {@high}"</legend>
      <Scale draft={edit @draft} low={@low} high={@high}/>
      if proposal.own_first is some(first) {
        <div class="anchors muted">"Without one, your first score of {first.score} counts."</div>
      }
    </fieldset>
    <LongField
      label="Your note"
      hint="Your second score and its note are private until the lock. The panel then sees them, with your name."
      value={edit @draft.note}
    />
    <footer>
      if saved is some(second) {
        <ClearButton round_id={round_id} number={proposal.number} saved={second}/>
      }
      <button class="primary">"Save second score"</button>
    </footer>
  </form>
}

view ClearButton(round_id: Text, number: Int, saved: Assessment) {
  live second_score = calls.deciding_on(saved)

  <button
    type="button"
    class="ghost"
    on.click={await Server.second_look.clear(round_id, number, @second_score.seen)}
  >
    "Clear second score"
  </button>
}

view Scale(edit draft: Draft<Assessment?>, low: Int, high: Int) {
  <div class="scale">
    for score in lowest_score..=highest_score {
      <label>
        <input
          type="radio"
          value={score}
          checked={edit @draft.score}
          disabled={score < low or score > high}
        />
        "{score}"
      </label>
    }
  </div>
}

fn move_on(round_id: Str, scored: Opened) {
  match scored.next_to_score {
    some(next) => router.push("/rounds/{round_id}/proposals/{next}")
    none => router.push("/rounds/{round_id}")
  }
}
