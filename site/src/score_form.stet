// Where a reviewer scores a proposal.
import calls
import editing { Draft }
import router
import widgets/toasts
import ../../share/cutoff { highest_score, lowest_score }
import ../../src/proposals { Opened }
import ../../src/scoring
import ./layout { LongField }

pub view ScoreForm(round_id: Text, proposal: Opened) {
  live decision = calls.deciding_on(proposal.revision)
  var draft = Draft.of(proposal.own_assessment)

  <form
    edits={edit @draft}
    key={proposal.number}
    on.submit={
      await Server.scoring.give(round_id, proposal.number, @decision.seen, form)
      toasts.show("Your score for proposal {proposal.number} has been saved.", kind: :success)
      match proposal.next_to_score {
        some(next) => router.push("/rounds/{round_id}/proposals/{next}")
        none => router.push("/rounds/{round_id}")
      }
    }
  >
    if proposal.own_status is :outdated {
      <p class="alert warning">
        "This has been edited since you scored it. Read it again, and save your score."
      </p>
    }
    <fieldset>
      <legend>"Your score"</legend>
      <div class="scale">
        for score in lowest_score..=highest_score {
          <label><input type="radio" value={score} checked={edit @draft.score}/>"{score}"</label>
        }
      </div>
      <div class="anchors muted"><span>"Not worth a grain"</span><span>"Outstanding"</span></div>
    </fieldset>
    <LongField
      label="Your note"
      hint="Your score and note are private until the lock. The panel then sees them, with your name."
      value={edit @draft.note}
    />
    <footer><button class="primary">"Save score"</button></footer>
  </form>
}
