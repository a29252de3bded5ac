// A round's first screen.
import ../../src/rounds
import ./round_layout { RoundLayout }

view ProposalsScreen(id: Text) at "/rounds/{id}" in RoundLayout {
  live round = await Server.rounds.one(id)

  if not @round.details.sample.is_blank() { <p class="prose">{@round.details.sample}</p> }
}
