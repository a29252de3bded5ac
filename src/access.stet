// Who may see and do what. Queries and mutations get their rows from these functions, and don't
// test the user themselves.
import calls
import server/backend { User }
import ./roles { Role }
import ./state { Round, State }

// What someone does in one round.
pub type Duty = curator | reviewer

// Returns none for someone who has nothing to do with the round.
pub fn duty(user: User, round: Round) -> Duty? {
  // Nobody runs a round that they score in, and nobody else gets in but a curator.
  claim (result == :reviewer) == round.panel.has(user.id)
  claim if user.role < Role.curator.rank() { result != :curator }

  if round.panel.has(user.id) { return :reviewer }
  if user.role >= Role.curator.rank() { :curator } else { none }
}

// The rounds that the user may see, with their ids, newest first.
pub fn rounds(db: State, user: User) -> List<(Text, Round)> {
  db.rounds.all().reversed().to_list().filter(((_, round)) => duty(user, round) is not none)
}

pub fn check_may_start(user: User) {
  if user.role < Role.curator.rank() { fail calls.forbidden("Only a curator can start a round.") }
}
