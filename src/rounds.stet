// Starting a round, and the list of those that someone takes part in.
import server/backend { Tx, User }
import ../share/cutoff { Grains }
import ./access
import ./state { Paragraphs, Round, State, Title }

pub data Details { title: Title, sample: Paragraphs = "", grains: Grains }

fn Details.new(round: Round) -> Details {
  Details { title: round.title, sample: round.sample, grains: round.grains }
}

pub data Overview { key id: Text, details: Details }

export query list(user: User, db: State) -> List<Overview> {
  access.rounds(db, user).map(((id, round)) => Overview { id, details: Details(round) })
}

// Returns the new round's id.
export mutation start(user: User, edit db: State, edit tx: Tx, details: Details) -> Text {
  access.check_may_start(user)
  Details { title, sample, grains } = details
  id = tx.new_id()
  db.rounds.insert(id, Round { title, sample, grains })
  id
}
