// Where each proposal has landed, and the draw that settles the close calls.
part decision_proofs

import calls
import codec
import server/backend { After, Tx, User }
import ../share/cutoff { Contest, Entry }
import ../share/cutoff_proofs
import ../share/outcomes { Outcome }
import ./access
import ./account
import ./history
import ./lottery
import ./roles { Role }
import ./state { Draw, State }

// A lot's `place` counts from 1, in the order that they were drawn.
pub data Lot { place: Int, ticket: Text }

// `first_range` is none in a round that had no second look.
pub data Placing {
  entry: Entry,
  first_range: Entry? = none,
  title: Text,
  laboratory: Text,
  outcome: Outcome,
  lot: Lot?,
}

// Who did something, and when.
pub data Signature { name: Text, at: Moment }

pub data ShownDraw { signature: Signature, seed: Text }

// The placings go from the clear winners, through the lottery, to the clear losers.
pub data Decision {
  contest: Contest,
  locked: Signature,
  drawn: ShownDraw?,
  is_set_aside: Bool,
  placings: List<Placing>,
}

// Returns none until the scores are locked.
export query one(user: User, db: State, round_id: Text) -> Decision? {
  // The panel and the curators are always answered, and nobody else is.
  claim if db.is_valid() {
    succeeds
      == (db.rounds.row(round_id) is some(round)
        and (round.panel.has(user.id) or user.role >= Role.curator.rank()))
  }

  claim if succeeds { (result is none) == (db.locks.row(round_id) is none) }

  // Nobody is sent outcomes that no longer stand without being told so.
  claim if succeeds and result is some(decision) {
    decision.is_set_aside == (db.set_asides.row(round_id) is not none)
  }

  // decision_proofs.stet says what these mean.
  claim if db.is_valid() and succeeds and result is some(decision) {
    is_true_decision(decision, db, round_id)
  }

  claim if succeeds and result is some(decision) { has_true_details(decision, db, round_id) }
  claim if succeeds and result is some(decision) { has_true_signatures(decision, db, round_id) }

  lock = try access.lock(db, user, round_id)
  drawn = db.draws.get(round_id)
  outcomes = outcomes_in_order(lock.contest, drawn)
  var placings = List<Placing>()
  for at, (entry, outcome) in outcomes {
    invariant placings.map(placing => (placing.entry, placing.outcome)) == outcomes[..at]
    invariant every placing in placings { is_true_placing(placing, db, round_id) }

    proposal = access.proposal(db, user, round_id, entry.number)
    lot = if drawn is some(done) { lot_of(done, entry) } else { none }
    placings.push(Placing {
      entry,
      first_range: lock.first_ranges.first_where(first => first.number == entry.number),
      title: proposal.title,
      laboratory: proposal.laboratory,
      outcome,
      lot,
    })
  }

  Decision {
    contest: lock.contest,
    locked: Signature { name: account.name_of(db, lock.by), at: lock.at },
    drawn: drawn.map(done => ShownDraw {
      signature: Signature { name: account.name_of(db, done.by), at: done.at },
      seed: done.seed,
    }),
    is_set_aside: db.set_asides.has(round_id),
    placings,
  }
}

fn outcomes_in_order(contest: Contest, drawn: Draw?) -> List<(Entry, Outcome)> {
  claim if is_sound(contest, drawn) { are_true_outcomes(result, contest, drawn) }

  accepted = marked(best_first(contest.entries_with(:accepted)), :accepted)
  close_calls = close_call_outcomes(contest, drawn)
  declined = marked(best_first(contest.entries_with(:declined)), :declined)
  proof if is_sound(contest, drawn) { groups_join(contest, drawn, accepted, close_calls, declined) }
  accepted + close_calls + declined
}

fn close_call_outcomes(contest: Contest, drawn: Draw?) -> List<(Entry, Outcome)> {
  claim if is_sound(contest, drawn) { is_group(result, contest, drawn, :lottery) }
  claim awards_in(result) == (drawn?.lots.winners.size else 0)

  proof if is_sound(contest, drawn) and drawn is some(done) {
    each_is_drawn_once(contest, done.lots)
  }

  match drawn?.lots {
    some(lots) => marked(lots.winners, :won) + marked(lots.others, :lost)
    none => marked(best_first(contest.entries_with(:lottery)), :in_lottery)
  }
}

fn marked(entries: [Entry], outcome: Outcome) -> List<(Entry, Outcome)> {
  claim entries_in(result) == entries
  claim every row in result { row.1 == outcome and entries.has(row.0) }
  claim awards_in(result) == if outcome.gets_grain { entries.size } else { 0 }

  entries.map(entry => (entry, outcome))
}

// This order is only for the eye, and decides nothing.
fn best_first(entries: [Entry]) -> List<Entry> {
  entries.sorted_by(entry => (-(entry.low + entry.high), -entry.low))
}

fn lot_of(drawn: Draw, entry: Entry) -> Lot? {
  claim is_true_lot(result, drawn, entry)

  position = try (drawn.lots.winners + drawn.lots.others).find(entry)
  Lot { place: position + 1, ticket: lottery.ticket(drawn.seed, entry.number) }
}

// A transaction can't ask for random bytes, so the seed is made first. Transactions run one at a
// time, and the seed of any but the first is thrown away unseen.
export mutation draw(_user: User, round_id: Text) -> After<Drawing, ()> {
  // The seed is 16 new random bytes, and there are no others to choose from.
  claim Random.bytes.calls.size == 1
  claim succeeds
    and any Random.bytes(size) returned bytes {
      size == 16 and result.value.seed == codec.hex(bytes)
    }

  After(Drawing { round_id, seed: lottery.new_seed() })
}

pub data Drawing { round_id: Text, seed: Text }

pub Drawing is backend.Change {
  fn save(self, user: User, edit db: State, edit tx: Tx) {
    claim if succeeds { db.draws.row(@round_id)?.seed == @seed }

    _ = access.round_to_run(db, user, @round_id)
    lock = db.locks.get(@round_id) else fail calls.invalid("Lock the scores before you draw.")
    if db.set_asides.has(@round_id) {
      fail calls.invalid("This round has been set aside, so no lots can be drawn in it.")
    }

    if db.draws.get(@round_id) is some(earlier) {
      name = account.name_of(db, earlier.by)
      fail calls.invalid("{name} has already drawn the lots, and that draw stands.")
    }

    if lock.contest.entries_with(:lottery).is_empty() {
      fail calls.invalid("The scores settled everything, so there are no lots to draw.")
    }

    lots = lottery.draw(lock.contest, @seed)
    db.draws.insert(@round_id, Draw { by: user.id, at: tx.now, seed: @seed, lots })
    history.record(edit db, edit tx, @round_id, "drew the lots")
  }
}
