// The ties to one proposal, and the dialog that adds one.
import calls
import icons { Icon }
import widgets/dialog
import ../../src/panel
import ../../src/people
import ../../src/rounds { Overview }
import ../../src/state { Side }
import ../../src/ties { ListedTie }
import ./layout { Field }
import ./naming { KnownPeople }

pub view Ties(round: Overview, number: Int, listed: List<ListedTie>) {
  live has_declared = listed.any(tie => tie.is_yours and tie.entered_by is :reviewer)
  live may_add = round.may_run or (round.duty is :reviewer and not @has_declared)
  var is_adding = false

  <section>
    <h3>"Ties"</h3>
    if listed.is_empty() {
      <p class="muted">"No reviewer has a tie to this proposal on record."</p>
    } else {
      <ul class="list" aria-label="Ties">
        <KnownPeople duty={round.duty}>
          view content(known) {
            for tie in listed key "{tie.reviewer_id} {tie.entered_by.name}" {
              label = naming.label(known, tie.reviewer_id, tie.name)
              <TieRow round_id={round.id} number={number} tie={tie} label={label}/>
            }
          }
        </KnownPeople>
      </ul>
    }
    if @may_add and not round.stage.is_locked {
      <div>
        <button on.click={@is_adding = true}>
          <Icon name={icons.link_2}/>
          if round.duty is :curator { "Record a tie" } else { "Declare a tie" }
        </button>
      </div>
    }
    if @is_adding {
      <TieDialog round={round} number={number} on.close={@is_adding = false}/>
    }
  </section>
}

view TieRow(round_id: Text, number: Int, tie: ListedTie, label: Text) {
  live reason = calls.deciding_on(tie.reason)

  <li>
    <div>
      <span class="tie">"{label}: {tie.reason}"</span>
      <small>{how_entered(tie.entered_by)}</small>
    </div>
    if tie.may_remove {
      <button
        class="ghost small"
        aria-label="Remove {label}'s tie"
        on.click={await Server.ties.remove(round_id, number, tie.reviewer_id, @reason.seen)}
      >
        "Remove"
      </button>
    }
  </li>
}

pub table how_entered(side: Side) -> Str {
  :reviewer => "Declared by them"
  :curator  => "Recorded by a curator"
}

view TieDialog(round: Overview, number: Int, on.close) {
  <dialog.Dialog aria-label="Add a tie" class="form-dialog" on.close={on.close()}>
    <form
      on.submit={
        // allow(unchecked-edit): This only adds a tie, and its fields start blank.
        match round.duty {
          :curator => await Server.ties.record(round.id, number, form)
          :reviewer => await Server.ties.declare(round.id, number, form)
        }

        on.close()
      }
    >
      <h2>"A tie to proposal {number}"</h2>
      <p class="muted">
        "A reviewer with a tie can't score the proposal, and any score that they gave it is deleted. The whole panel sees the reason."
      </p>
      if round.stage is :second_look {
        <p class="alert warning">
          "If they've scored it, everyone's second scores on it are deleted too, since that score may have swayed them."
        </p>
      }
      if round.duty is :curator { <ReviewerField round_id={round.id}/> }
      <Field
        label="Reason"
        name="reason"
        placeholder="Co-author, former student, same institute"
        required
      />
      <footer>
        <button type="button" on.click={on.close()}>"Cancel"</button>
        <button class="primary">"Save tie"</button>
      </footer>
    </form>
  </dialog.Dialog>
}

view ReviewerField(round_id: Text) {
  live reviewers = Server.panel.list(round_id)
  live everyone = Server.people.list()

  <div>
    <label>
      "Reviewer"
      <select name="reviewer_id" required>
        <option value="">"Choose…"</option>
        for reviewer in @reviewers else [] {
          <option value={reviewer.id}>
            {naming.label(@everyone else [], reviewer.id, reviewer.name)}
          </option>
        }
      </select>
    </label>
  </div>
}
