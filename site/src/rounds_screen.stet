// The first screen, which lists the rounds that someone takes part in.
import icons { Icon }
import ../../src/account
import ../../src/rounds { Overview }
import ./layout { Shell }
import ./progress_views { TallyBar }
import ./round_forms { NewRoundDialog }
import ./set_aside_views { SetAsideNotice }
import ./stage_views { StageBadge }
import ./wording

view RoundsScreen() at "/" in Shell {
  live overviews = await Server.rounds.list()
  live is_curator = await Server.account.is_curator()
  var is_starting = false

  <title>"Rounds · Too Close to Call"</title>
  <header>
    <hgroup>
      <h1>"Rounds"</h1>
      <p>"Each round lends a few grains, one to each proposal that wins."</p>
    </hgroup>
    if @is_curator {
      <button class="primary" on.click={@is_starting = true}>
        <Icon name={icons.plus}/>
        "New round"
      </button>
    }
  </header>
  if @overviews.is_empty() {
    <p class="empty">
      if @is_curator {
        "There are no rounds yet. Start one when you have grains to lend."
      } else {
        "You aren't on a panel yet. A round will appear here when a curator seats you on one."
      }
    </p>
  }
  <ul class="round-cards">
    for round in @overviews { <RoundCard round={round}/> }
  </ul>
  if @is_starting { <NewRoundDialog on.close={@is_starting = false}/> }
}

view RoundCard(round: Overview) {
  <li class="card">
    <div class="sky dark">
      <h2>
        // Once the scores are locked, the decision is what people come for.
        if round.stage.is_locked {
          <a href="/rounds/{round.id}/decision">{round.details.title}</a>
        } else {
          <a href="/rounds/{round.id}">{round.details.title}</a>
        }
      </h2>
      <p class="muted">
        "{wording.grains(round.details.grains)} for {round.proposals.with_noun("proposal", "proposals")}"
      </p>
    </div>
    <div class="row" class.with-notice={round.set_aside is not none}>
      if round.left_for_you > 0 and round.stage is :second_look {
        <span class="badge primary">"Second look: {round.left_for_you} for you"</span>
      } else if round.left_for_you > 0 {
        <span class="badge primary">"{round.left_for_you} for you to score"</span>
      } else {
        <StageBadge stage={round.stage}/>
      }
      if round.stage is :scoring and round.scores.wanted > 0 {
        <span class="end muted"><TallyBar label="Scores in" tally={round.scores}/></span>
      }
      if round.stage is :second_look
          and round.second_look is some(look)
          and look.scores.wanted > 0 {
        <span class="end muted"><TallyBar label="Second scores in" tally={look.scores}/></span>
      }
      if round.set_aside is some(set_aside) { <SetAsideNotice set_aside={set_aside}/> }
    </div>
  </li>
}
