// The first screen, which lists the rounds that someone takes part in.
import icons { Icon }
import ../../src/account
import ../../src/rounds { Overview }
import ./layout { Shell }
import ./progress_views { TallyBar }
import ./round_forms { NewRoundDialog }

view RoundsScreen() at "/" in Shell {
  live overviews = await Server.rounds.list()
  live is_curator = await Server.account.is_curator()
  var is_starting = false

  <title>"Rounds · Too Close to Call"</title>
  <header>
    <hgroup>
      <h1>"Rounds"</h1>
      <p>"Each round lends a few grains, one to each proposal that wins."</p>
    </hgroup>
    if @is_curator {
      <button class="primary" on.click={@is_starting = true}>
        <Icon name={icons.plus}/>
        "New round"
      </button>
    }
  </header>
  if @overviews.is_empty() {
    <p class="empty">
      if @is_curator {
        "There are no rounds yet. Start one when you have grains to lend."
      } else {
        "You aren't on a panel yet. A round will appear here when a curator seats you on one."
      }
    </p>
  }
  <ul class="round-cards">
    for round in @overviews { <RoundCard round={round}/> }
  </ul>
  if @is_starting { <NewRoundDialog on.close={@is_starting = false}/> }
}

view RoundCard(round: Overview) {
  <li class="card stack">
    <h2><a href="/rounds/{round.id}">{round.details.title}</a></h2>
    <p class="muted">
      "{round.details.grains.with_noun("grain", "grains")} for "
      {round.proposals.with_noun("proposal", "proposals")}
    </p>
    <div class="row">
      <TallyBar label="Scores in" tally={round.scores}/>
      if round.left_for_you > 0 {
        <span class="badge primary end">"{round.left_for_you} for you to score"</span>
      }
    </div>
  </li>
}
