// One proposal, in full.
import calls
import router
import widgets/dialog
import ../../share/labels { proposal_label }
import ../../src/decision
import ../../src/proposals { Opened }
import ../../src/rounds { Overview }
import ../../src/scoring
import ../../src/second_look { Dispute }
import ../../src/ties
import ./proposal_forms { EditProposalDialog }
import ./reason_views { Assessments, Reasons }
import ./round_layout { RoundLayout }
import ./score_form { ScoreForm, SecondScoreForm }
import ./second_look_views { FirstScores }
import ./tie_views { Ties }

view ProposalScreen(id: Text, number: Int) at "/rounds/{id}/proposals/{number}" in RoundLayout {
  live round = await Server.rounds.one(id)
  live proposal = await Server.proposals.one(id, number)
  live listed_ties = await Server.ties.list(id, number)
  live decision = await Server.decision.one(id)
  live assessments = await Server.scoring.unsealed(id, number)
  live dispute = await Server.second_look.dispute(id, number)
  live content = @proposal.content

  <title>"{@content.title} · Too Close to Call"</title>
  <div class="with-aside">
    <article class="stack">
      <hgroup>
        <h2 class="proposal-title">{proposal_label(number, @content.title)}</h2>
        <p>{@content.laboratory}</p>
      </hgroup>
      if @content.summary.is_blank() {
        <p class="muted">"This proposal has no summary."</p>
      } else {
        <p class="prose">{@content.summary}</p>
      }
      if @round.may_change {
        <CuratorButtons round_id={id} proposal={@proposal} may_edit={@round.stage is :scoring}/>
      }
      if @decision is not none {
        <Assessments assessments={@assessments}/>
      } else if @dispute is some(dispute) {
        <FirstScores dispute={dispute}/>
      }
      <Ties round={@round} number={number} listed={@listed_ties}/>
    </article>
    if @decision is some(decision) {
      placing = decision.placings.first_where(it => it.entry.number == number) else return
      <Reasons round_id={id} decision={decision} placing={placing}/>
    } else if @round.duty is :reviewer {
      <ReviewerCard round={@round} proposal={@proposal} dispute={@dispute}/>
    }
  </div>
}

view ReviewerCard(round: Overview, proposal: Opened, dispute: Dispute?) {
  <div class="card stack">
    if proposal.own_status is :tied {
      <p>"You have a tie to this proposal, so the others will score it."</p>
    } else if round.stage is :scoring or proposal.due == :first_score {
      <ScoreForm round_id={round.id} proposal={proposal} is_final={round.stage is :second_look}/>
    } else if dispute?.first_assessments is some(firsts) {
      <SecondScoreForm
        round_id={round.id}
        proposal={proposal}
        firsts={firsts}
        saved={dispute?.own_second}
      />
    } else if proposal.own_first is some(own) {
      <p>"This proposal isn't disputed, so your score of {own.score} stands."</p>
      if not own.note.is_blank() { <p class="prose muted">{own.note}</p> }
    } else {
      <p>
        "You have no first score on this proposal, and can't give one now that the second look is open."
      </p>
    }
  </div>
}

view CuratorButtons(round_id: Text, proposal: Opened, may_edit: Bool) {
  live revision = calls.deciding_on(proposal.revision)
  var is_editing = false

  action withdraw() {
    skip if running

    question = "Withdraw “{proposal.content.title}”?"
    detail = "It leaves the round for good, and any scores for it are deleted. If it's entered again, it starts with no ties."
    if await dialog.confirm(question, detail, accept: "Withdraw", is_destructive: true) {
      await Server.proposals.withdraw(round_id, proposal.number, @revision.seen)
      router.replace("/rounds/{round_id}")
    }
  }

  <div class="row">
    if may_edit {
      <button on.click={@is_editing = true}>"Edit proposal"</button>
    }
    <button class="ghost" on.click={withdraw()}>"Withdraw proposal"</button>
  </div>
  if @is_editing {
    <EditProposalDialog round_id={round_id} proposal={proposal} on.close={@is_editing = false}/>
  }
}
