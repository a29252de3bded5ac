// Setting a locked round aside, and saying that it has been.
import icons { Icon }
import locale
import widgets/dialog
import ../../src/rounds { Overview, ShownSetAside }
import ./layout { Field }

pub view SetAsideNotice(set_aside: ShownSetAside) {
  <p class="alert danger set-aside-notice">
    <span>
      <strong>"Set aside by {set_aside.name}, {locale.date_time(set_aside.at)}."</strong>
      " Its outcomes no longer stand. The reason: “{set_aside.reason}”"
    </span>
  </p>
}

// The dialog outlasts the button, so a curator who comes second is told why they were refused.
pub view SetAsideButton(round: Overview) {
  var is_asking = false

  if round.may_run and round.stage is :awaiting_draw | :decided {
    <button on.click={@is_asking = true}>
      <Icon name={icons.ban}/>
      "Set the round aside"
    </button>
  }
  if @is_asking {
    <SetAsideDialog round={round} on.close={@is_asking = false}/>
  }
}

view SetAsideDialog(round: Overview, on.close) {
  <dialog.Dialog aria-label="Set aside" class="form-dialog" on.close={on.close()}>
    <form
      on.submit={
        await Server.rounds.set_aside(round.id, form)
        on.close()
      }
    >
      <h2>"Set this round aside?"</h2>
      <p class="muted">
        "Its outcomes will no longer stand, and this can't be undone. "
        if round.stage is :awaiting_draw { "Its lots will never be drawn. " }
        "The whole panel can still read the round, and sees your name and your reason."
      </p>
      <Field label="Reason" name="reason" required autofocus/>
      <footer>
        <button type="button" on.click={on.close()}>"Cancel"</button>
        <button class="danger">"Set aside for good"</button>
      </footer>
    </form>
  </dialog.Dialog>
}
