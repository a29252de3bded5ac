// The dialogs that enter a proposal and edit one.
import editing { Draft }
import widgets/dialog
import widgets/toasts
import ../../src/proposals { Content, Opened }
import ./layout { Field, LongField }

// It stays open, since proposals are entered in a batch.
pub view NewProposalDialog(round_id: Text, on.close) {
  var draft = Draft<Content>.blank()

  <dialog.Dialog aria-label="Enter proposals" class="form-dialog" on.close={on.close()}>
    <form
      edits={edit @draft}
      key={round_id}
      on.submit={
        number = await Server.proposals.add(round_id, form)
        form.reset()
        toasts.show("Proposal {number} has been entered.", kind: :success)
        Window.focus("proposal-title")
      }
    >
      <h2>"Enter proposals"</h2>
      <ProposalFields proposal={edit @draft}/>
      <footer>
        <button type="button" on.click={on.close()}>"Close"</button>
        <button class="primary">"Add proposal"</button>
      </footer>
    </form>
  </dialog.Dialog>
}

pub view EditProposalDialog(round_id: Text, proposal: Opened, on.close) {
  var draft = Draft.of(proposal.content)

  <dialog.Dialog aria-label="Edit proposal" class="form-dialog" on.close={on.close()}>
    <form
      edits={edit @draft}
      key={proposal.number}
      on.submit={
        await Server.proposals.update(round_id, proposal.number, form)
        on.close()
      }
    >
      <h2>"Edit proposal {proposal.number}"</h2>
      <ProposalFields proposal={edit @draft}/>
      <footer>
        <button type="button" on.click={on.close()}>"Cancel"</button>
        <button class="primary">"Save"</button>
      </footer>
    </form>
  </dialog.Dialog>
}

view ProposalFields(edit proposal: Draft<Content>) {
  <Field id="proposal-title" label="Title" value={edit @proposal.title} required autofocus/>
  <Field label="Laboratory" value={edit @proposal.laboratory} required/>
  <LongField
    label="Summary"
    hint="What they would do with a grain, and who would do it. Reviewers score from this."
    value={edit @proposal.summary}
  />
}
