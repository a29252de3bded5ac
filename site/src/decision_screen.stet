// Where each proposal has landed, once the scores are locked.
import ../../src/locking
import ../../src/rounds
import ./lock_views { BeforeLock }
import ./round_layout { RoundLayout }

view DecisionScreen(id: Text) at "/rounds/{id}/decision" in RoundLayout {
  live round = await Server.rounds.one(id)
  live readiness = await Server.locking.readiness(id)

  if @round.stage is :scoring {
    <BeforeLock round={@round} readiness={@readiness}/>
  } else {
    <p>"The scores are locked."</p>
  }
}
