// Who may see and do what. Queries and mutations get their rows from these functions, and don't
// test the user themselves.
import calls
import server/backend { User }
import ./roles { Role }
import ./state { Round, State }

// What someone does in one round.
pub type Duty = curator | reviewer

// Returns none for someone who has nothing to do with the round.
pub fn duty(user: User, round: Round) -> Duty? {
  // Nobody runs a round that they score in, and nobody else gets in but a curator.
  claim (result == :reviewer) == round.panel.has(user.id)
  claim if user.role < Role.curator.rank() { result != :curator }

  if round.panel.has(user.id) { return :reviewer }
  if user.role >= Role.curator.rank() { :curator } else { none }
}

// The rounds that the user may see, newest first.
pub fn round_ids(db: State, user: User) -> List<Text> {
  rows = db.rounds.all().reversed().to_list()
  rows.filter(((_, saved)) => duty(user, saved) is not none).map(((id, _)) => id)
}

// Returns the round if the user may see it. A stranger can't tell it from one that doesn't exist.
pub fn round(db: State, user: User, id: Str) -> Round {
  if db.rounds.get(id) is some(saved) and duty(user, saved) is not none { return saved }
  fail calls.not_found("There's no such round, or you aren't on its panel.")
}

// Returns the round if the user is one of its curators.
pub fn round_to_run(db: State, user: User, id: Str) -> Round {
  saved = round(db, user, id)
  if duty(user, saved) != :curator {
    fail calls.forbidden("You're a reviewer in this round, and only a curator can do that.")
  }

  saved
}

pub fn check_may_start(user: User) {
  if user.role < Role.curator.rank() { fail calls.forbidden("Only a curator can start a round.") }
}
