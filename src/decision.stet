// Where each proposal has landed, and the draw that settles the close calls.
import calls
import codec
import server/backend { After, Tx, User }
import ../share/cutoff { Contest, Entry }
import ../share/outcomes { Outcome }
import ./access
import ./account
import ./history
import ./lottery
import ./state { Draw, State }

// A lot's `place` counts from 1, in the order that they were drawn.
pub data Lot { place: Int, ticket: Text }

pub data Placing { entry: Entry, title: Text, laboratory: Text, outcome: Outcome, lot: Lot? }

// Who did something, and when.
pub data Signature { name: Text, at: Moment }

pub data ShownDraw { signature: Signature, seed: Text }

// The placings go from the clear winners, through the lottery, to the clear losers.
pub data Decision {
  contest: Contest,
  locked: Signature,
  drawn: ShownDraw?,
  placings: List<Placing>,
}

// Returns none until the scores are locked.
export query one(user: User, db: State, round_id: Text) -> Decision? {
  lock = try access.lock(db, user, round_id)
  drawn = db.draws.get(round_id)
  placings = outcomes_in_order(lock.contest, drawn).map(((entry, outcome)) => {
    proposal = access.proposal(db, user, round_id, entry.number)
    lot = if drawn is some(done) { lot_of(done, entry) } else { none }
    Placing { entry, title: proposal.title, laboratory: proposal.laboratory, outcome, lot }
  })

  Decision {
    contest: lock.contest,
    locked: Signature { name: account.name_of(db, lock.by), at: lock.at },
    drawn: drawn.map(done => ShownDraw {
      signature: Signature { name: account.name_of(db, done.by), at: done.at },
      seed: done.seed,
    }),
    placings,
  }
}

fn outcomes_in_order(contest: Contest, drawn: Draw?) -> List<(Entry, Outcome)> {
  close_calls = match drawn?.lots {
    some(lots) => marked(lots.winners, :won) + marked(lots.others, :lost)
    none => marked(best_first(contest.entries_with(:lottery)), :in_lottery)
  }

  marked(best_first(contest.entries_with(:accepted)), :accepted)
    + close_calls
    + marked(best_first(contest.entries_with(:declined)), :declined)
}

fn marked(entries: [Entry], outcome: Outcome) -> List<(Entry, Outcome)> {
  entries.map(entry => (entry, outcome))
}

// This order is only for the eye, and decides nothing.
fn best_first(entries: [Entry]) -> List<Entry> {
  entries.sorted_by(entry => (-(entry.low + entry.high), -entry.low))
}

fn lot_of(drawn: Draw, entry: Entry) -> Lot? {
  position = try (drawn.lots.winners + drawn.lots.others).find(entry)
  Lot { place: position + 1, ticket: lottery.ticket(drawn.seed, entry.number) }
}

// A transaction can't ask for random bytes, so the seed is made first. Transactions run one at a
// time, and the seed of any but the first is thrown away unseen.
export mutation draw(_user: User, round_id: Text) -> After<Drawing, ()> {
  // The seed is 16 new random bytes, so nobody chooses it.
  claim succeeds
    and any Random.bytes(size) returned bytes {
      size == 16 and result.value.seed == codec.hex(bytes)
    }

  After(Drawing { round_id, seed: lottery.new_seed() })
}

data Drawing { round_id: Text, seed: Text }

Drawing is backend.Change {
  fn save(self, user: User, edit db: State, edit tx: Tx) {
    claim if succeeds { db.draws.row(@round_id)?.seed == @seed }

    _ = access.round_to_run(db, user, @round_id)
    lock = db.locks.get(@round_id) else fail calls.invalid("Lock the scores before you draw.")
    if db.draws.get(@round_id) is some(earlier) {
      name = account.name_of(db, earlier.by)
      fail calls.invalid("{name} has already drawn the lots, and that draw stands.")
    }

    if lock.contest.entries_with(:lottery).is_empty() {
      fail calls.invalid("The scores settled everything, so there are no lots to draw.")
    }

    lots = lottery.draw(lock.contest, @seed)
    db.draws.insert(@round_id, Draw { by: user.id, at: tx.now, seed: @seed, lots })
    history.record(edit db, edit tx, @round_id, "drew the lots")
  }
}
