// The dialogs that start a round and edit one.
import editing { Draft }
import router
import widgets/dialog
import ../../src/rounds { Details, Overview }
import ./layout { Field, LongField }

pub view NewRoundDialog(on.close) {
  var draft = Draft<Details>.blank()

  <dialog.Dialog aria-label="New round" class="form-dialog" on.close={on.close()}>
    <form
      edits={edit @draft}
      key={1}
      on.submit={
        id = await Server.rounds.start(form)
        router.push("/rounds/{id}")
      }
    >
      <h2>"New round"</h2>
      <RoundFields round={edit @draft}/>
      <footer>
        <button type="button" on.click={on.close()}>"Cancel"</button>
        <button class="primary">"Start the round"</button>
      </footer>
    </form>
  </dialog.Dialog>
}

pub view EditRoundDialog(round: Overview, on.close) {
  var draft = Draft.of(round.details)

  <dialog.Dialog aria-label="Edit round" class="form-dialog" on.close={on.close()}>
    <form
      edits={edit @draft}
      key={round.id}
      on.submit={
        await Server.rounds.update(round.id, form)
        on.close()
      }
    >
      <h2>"Edit round"</h2>
      <RoundFields round={edit @draft}/>
      <footer>
        <button type="button" on.click={on.close()}>"Cancel"</button>
        <button class="primary">"Save"</button>
      </footer>
    </form>
  </dialog.Dialog>
}

view RoundFields(edit round: Draft<Details>) {
  <Field label="Title" value={edit @round.title} required autofocus/>
  <Field label="Grains to lend" inputmode="numeric" value={edit @round.grains} required/>
  <LongField
    label="About the sample"
    hint="What the grains are, and what the panel should look for."
    value={edit @round.sample}
  />
}
