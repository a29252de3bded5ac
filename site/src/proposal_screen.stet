// One proposal, in full.
import calls
import router
import widgets/dialog
import ../../src/decision
import ../../src/proposals { Opened }
import ../../src/rounds
import ../../src/scoring
import ../../src/ties
import ./proposal_forms { EditProposalDialog }
import ./reason_views { Assessments, Reasons }
import ./round_layout { RoundLayout }
import ./score_form { ScoreForm }
import ./tie_views { Ties }

view ProposalScreen(id: Text, number: Int) at "/rounds/{id}/proposals/{number}" in RoundLayout {
  live round = await Server.rounds.one(id)
  live proposal = await Server.proposals.one(id, number)
  live listed_ties = await Server.ties.list(id, number)
  live decision = await Server.decision.one(id)
  live assessments = await Server.scoring.unsealed(id, number)
  live content = @proposal.content

  <title>"{@content.title} · Too Close to Call"</title>
  <div class="with-aside">
    <article class="stack">
      <hgroup>
        <h2 class="proposal-title">"{number}. {@content.title}"</h2>
        <p>{@content.laboratory}</p>
      </hgroup>
      if @content.summary.is_blank() {
        <p class="muted">"This proposal has no summary."</p>
      } else {
        <p class="prose">{@content.summary}</p>
      }
      if @round.may_change { <CuratorButtons round_id={id} proposal={@proposal} may_edit={@round.stage is :scoring}/> }
      if @decision is not none { <Assessments assessments={@assessments}/> }
      <Ties round={@round} number={number} listed={@listed_ties}/>
    </article>
    if @decision is some(decision) {
      placing = decision.placings.first_where(it => it.entry.number == number) else return
      <Reasons round_id={id} decision={decision} placing={placing}/>
    } else if @round.duty is :reviewer {
      <div class="card stack">
        if @proposal.own_status is :tied {
          <p>"You have a tie to this proposal, so the others will score it."</p>
        } else {
          <ScoreForm round_id={id} proposal={@proposal}/>
        }
      </div>
    }
  </div>
}

view CuratorButtons(round_id: Text, proposal: Opened, may_edit: Bool) {
  live decision = calls.deciding_on(proposal.revision)
  var is_editing = false

  action withdraw() {
    skip if running

    question = "Withdraw “{proposal.content.title}”?"
    detail = "It leaves the round for good, and any scores for it are deleted."
    if await dialog.confirm(question, detail, accept: "Withdraw", is_destructive: true) {
      await Server.proposals.withdraw(round_id, proposal.number, @decision.seen)
      router.replace("/rounds/{round_id}")
    }
  }

  <div class="row">
    if may_edit { <button on.click={@is_editing = true}>"Edit proposal"</button> }
    <button class="ghost" on.click={withdraw()}>"Withdraw proposal"</button>
  </div>
  if @is_editing {
    <EditProposalDialog round_id={round_id} proposal={proposal} on.close={@is_editing = false}/>
  }
}
