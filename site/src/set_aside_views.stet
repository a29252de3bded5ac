// Setting a locked round aside, and saying that it has been.
import icons { Icon }
import locale
import extra/data_table
import widgets/dialog
import ../../src/access { Duty }
import ../../src/rounds { Overview, ShownSetAside }
import ../../src/ties { RoundTie }
import ./layout { Field }
import ./naming { KnownPeople }
import ./tie_views

pub view SetAsideNotice(set_aside: ShownSetAside) {
  <p class="alert danger set-aside-notice">
    <span>
      <strong>"Set aside by {set_aside.name}, {locale.date_time(set_aside.at)}."</strong>
      " Its outcomes no longer stand. The reason: “{set_aside.reason}”"
    </span>
  </p>
}

// The dialog outlasts the button, so a curator who comes second is told why they were refused.
pub view SetAsideButton(round: Overview) {
  var is_asking = false

  if round.may_run and round.stage is :awaiting_draw | :decided {
    <button on.click={@is_asking = true}>
      <Icon name={icons.ban}/>
      "Set the round aside"
    </button>
  }
  if @is_asking {
    <SetAsideDialog round={round} on.close={@is_asking = false}/>
  }
}

view SetAsideDialog(round: Overview, on.close) {
  <dialog.Dialog aria-label="Set aside" class="form-dialog" on.close={on.close()}>
    <form
      on.submit={
        await Server.rounds.set_aside(round.id, form)
        on.close()
      }
    >
      <h2>"Set this round aside?"</h2>
      <p class="muted">
        "Its outcomes will no longer stand, and this can't be undone. "
        if round.stage is :awaiting_draw { "Its lots will never be drawn. " }
        "The whole panel can still read the round, and sees your name and your reason."
      </p>
      <NoTiesWarning/>
      <Field label="Reason" name="reason" required autofocus/>
      <footer>
        <button type="button" on.click={on.close()}>"Cancel"</button>
        <button class="danger">"Set aside for good"</button>
      </footer>
    </form>
  </dialog.Dialog>
}

view NoTiesWarning() {
  <p class="alert warning">
    "A new round starts with no ties, so every tie has to be entered again. A curator who has one has to be seated on its panel first, by another curator."
  </p>
}

// What has to be entered again in the round that replaces this one.
pub view OldTies(duty: Duty, listed: List<RoundTie>) {
  <section class="old-ties stack">
    <h2>"This round's ties"</h2>
    <NoTiesWarning/>
    if listed.is_empty() {
      <p class="muted">"This round had no ties on record."</p>
    } else {
      <TieTable duty={duty} listed={listed}/>
    }
  </section>
}

view TieTable(duty: Duty, listed: List<RoundTie>) {
  live columns = [
    data_table.column("proposal", "Proposal", sortable: false, cell_class: "wrap"),
    data_table.column("name", "Person", cell_class: "wrap"),
    data_table.column("reason", "Reason", sortable: false, cell_class: "wrap"),
    data_table.column("entered_by", "Entered", sortable: false, width: 200),
  ]
  live table = data_table.table(
    listed,
    row => "{row.number} {row.reviewer_id} {row.entered_by.name}",
    @columns,
    is_paged: false,
  )

  <KnownPeople duty={duty}>
    view content(known) {
      <data_table.Table table={@table} label="Ties">
        view cell(row, field) {
          match field {
            "name" => "{naming.label(known, row.reviewer_id, row.name)}"
            "entered_by" => "{tie_views.how_entered(row.entered_by)}"
            else => "{@table.cell_text(row, field)}"
          }
        }
      </data_table.Table>
    }
  </KnownPeople>
}
