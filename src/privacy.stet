// Proves that replies don't depend on a score or a note that's sealed from the user. Each function
// makes a call twice, with that assessment as it is and as any other, and compares the two answers
// or refusals. Nothing runs them. Add each new query here, and any mutation that reads a score.
import calls { Edit, Seen }
import server/backend { Tx, User }
import server/private_rows { Private }
import ./access
import ./decision { Drawing }
import ./disputes
import ./figures
import ./history
import ./locking { Readiness }
import ./panel
import ./progress
import ./proposals
import ./rounds
import ./scoring
import ./second_look
import ./state { Assessment, Pairing, FirstScore, SecondScore, State }
import ./ties

// An assessment to put in place of a saved one, which is a reviewer's first or their second.
pub data Swap { pairing: Pairing, is_second: Bool, assessment: Assessment }

// Returns none unless it's someone else's, in a round that hasn't been locked. A second look shows
// a first score to the others who scored a disputed proposal, and tells everyone what's disputed.
fn swapped(db: State, user: User, swap: Swap) -> State? {
  claim if result is some(other) { disputes_agree(db, other) }

  (round_id, number, reviewer_id) = swap.pairing
  if reviewer_id == user.id or db.locks.has(round_id) { return none }
  other = try with_swap(db, swap)
  if swap.is_second { return other }
  is_disputed = disputes.is_disputed(db, round_id, number)
  if is_disputed and db.first_scores.has((round_id, number, user.id)) { return none }
  if is_disputed != disputes.is_disputed(other, round_id, number) { return none }
  other
}

// Returns none if there's no saved assessment to replace.
fn with_swap(db: State, swap: Swap) -> State? {
  var other = copy db
  if swap.is_second {
    second = try db.second_scores.get(swap.pairing)
    other.second_scores.put(swap.pairing, SecondScore {
      assessment: Private(second.assessment.owner, swap.assessment),
    })

    return other
  }

  first = try db.first_scores.get(swap.pairing)
  assessment = Private(first.assessment.owner, swap.assessment)
  other.first_scores.put(swap.pairing, FirstScore { ..first, assessment })
  other
}

// ## Queries

// This leaves out `rounds.list`, which is `rounds.one` for each round, and `scoring.unsealed`,
// which rests on the claims of `sealed.unsealed_assessments`. Disputes and figures come below.
pub type Query =
  | round
  | proposals
  | proposal
  | panel
  | ties
  | round_ties
  | readiness
  | decision
  | history

pub fn queries_tell_nothing(
  db: State,
  user: User,
  swap: Swap,
  query: Query,
  id: Text,
  number: Int,
) -> ProofOnly<Bool> fails nothing {
  claim result

  other = swapped(db, user, swap) else return proof_only(true)
  proof tallies_agree(db, other)
  proof second_tallies_agree(db, other)
  prove identical(access.numbers_to_count(db, user, id), access.numbers_to_count(other, user, id))
  prove identical(db.numbers(id), other.numbers(id))
  match query {
    :round => reads_alike(db, other, saved => rounds.one(user, saved, id))
    :proposals => reads_alike(db, other, saved => proposals.list(user, saved, id))
    :proposal => reads_alike(db, other, saved => proposals.one(user, saved, id, number))
    :panel => reads_alike(db, other, saved => panel.list(user, saved, id))
    :ties => reads_alike(db, other, saved => ties.list(user, saved, id, number))
    :round_ties => reads_alike(db, other, saved => ties.of_round(user, saved, id))
    :readiness => reads_alike(db, other, saved => locking.readiness(user, saved, id))
    :decision => reads_alike(db, other, saved => decision.one(user, saved, id))
    :history => reads_alike(db, other, saved => history.list(user, saved, id))
  }
}

pub fn disputes_tell_nothing(
  db: State,
  user: User,
  swap: Swap,
  id: Text,
  number: Int,
) -> ProofOnly<Bool> fails nothing {
  claim result

  other = swapped(db, user, swap) else return proof_only(true)
  proof second_tallies_agree(db, other)
  proof if db.first_scores.has((id, number, user.id)) and disputes.has_dispute(db, id, number) {
    disputes.unsigned_agree(db, other, user, id, number)
  }

  reads_alike(db, other, saved => second_look.dispute(user, saved, id, number))
}

// More is kept out of a round's figures: every score before its lock, every score of another
// round, and those of a proposal that the user has a tie to.
pub fn figures_tell_nothing(db: State, user: User, swap: Swap, id: Text) -> ProofOnly<Bool>
    fails nothing {
  claim result

  (round_id, number, _) = swap.pairing
  is_shown = round_id == id and db.locks.has(id) and not db.ties.has((id, number, user.id))
  if is_shown { return proof_only(true) }
  other = with_swap(db, swap) else return proof_only(true)
  proof figures.replies_agree(db, other, user, id)
  reads_alike(db, other, saved => figures.of_panel(user, saved, id))
}

// Each reviewer's counts are the same whoever has scored a proposal that the user has a tie to,
// before the lock and after. So here any first or second score may be added, replaced or removed.
pub fn counts_tell_nothing(
  db: State,
  user: User,
  pairing: Pairing,
  first: FirstScore?,
  second: SecondScore?,
  id: Text,
) -> ProofOnly<Bool> fails nothing {
  claim result

  if not db.ties.has((pairing.0, pairing.1, user.id)) { return proof_only(true) }
  other = with_scores(db, pairing, first, second)
  numbers = access.numbers_to_count(db, user, id)
  prove identical(numbers, access.numbers_to_count(other, user, id))
  proof same_are_disputed(db, other, id, numbers)
  proof counts_agree(db, other, id, numbers)
  prove every number in progress.disputed(db, id, numbers) { numbers.has(number) }
  proof counts_agree(db, other, id, progress.disputed(db, id, numbers))
  reads_alike(db, other, saved => panel.list(user, saved, id))
}

fn with_scores(db: State, pairing: Pairing, first: FirstScore?, second: SecondScore?) -> State {
  var other = copy db
  match first {
    some(score) => other.first_scores.put(pairing, score)
    none => other.first_scores.remove(pairing)
  }

  match second {
    some(score) => other.second_scores.put(pairing, score)
    none => other.second_scores.remove(pairing)
  }

  other
}

// ## Mutations

pub fn giving_tells_nothing(
  db: State,
  tx: Tx,
  user: User,
  swap: Swap,
  id: Text,
  number: Int,
  revision: Seen<Int>,
  change: Edit<Assessment?>,
) -> ProofOnly<Bool> fails nothing {
  claim result

  other = swapped(db, user, swap) else return proof_only(true)
  writes_alike(
    db,
    other,
    tx,
    (saved, _) => scoring.give(user, edit saved, id, number, revision, change),
  )
}

pub fn seating_tells_nothing(
  db: State,
  tx: Tx,
  user: User,
  swap: Swap,
  id: Text,
  people: List<Text>,
) -> ProofOnly<Bool> fails nothing {
  claim result

  other = swapped(db, user, swap) else return proof_only(true)
  writes_alike(
    db,
    other,
    tx,
    (saved, own_tx) => panel.seat(user, edit saved, edit own_tx, id, people),
  )
}

pub fn opening_tells_nothing(
  db: State,
  tx: Tx,
  user: User,
  swap: Swap,
  id: Text,
  missing: Seen<Int>,
) -> ProofOnly<Bool> fails nothing {
  claim result

  other = swapped(db, user, swap) else return proof_only(true)
  proof tallies_agree(db, other)
  writes_alike(
    db,
    other,
    tx,
    (saved, own_tx) => second_look.open(user, edit saved, edit own_tx, id, missing),
  )
}

pub fn giving_again_tells_nothing(
  db: State,
  tx: Tx,
  user: User,
  swap: Swap,
  id: Text,
  number: Int,
  first_scores: Seen<Int>,
  change: Edit<Assessment?>,
) -> ProofOnly<Bool> fails nothing {
  claim result

  other = swapped(db, user, swap) else return proof_only(true)
  proof if db.first_scores.has((id, number, user.id)) and disputes.has_dispute(db, id, number) {
    disputes.unsigned_agree(db, other, user, id, number)
  }

  writes_alike(
    db,
    other,
    tx,
    (saved, _) => second_look.give(user, edit saved, id, number, first_scores, change),
  )
}

pub fn clearing_tells_nothing(
  db: State,
  tx: Tx,
  user: User,
  swap: Swap,
  id: Text,
  number: Int,
  seen: Seen<Assessment>,
) -> ProofOnly<Bool> fails nothing {
  claim result

  other = swapped(db, user, swap) else return proof_only(true)
  writes_alike(db, other, tx, (saved, _) => second_look.clear(user, edit saved, id, number, seen))
}

pub fn locking_tells_nothing(
  db: State,
  tx: Tx,
  user: User,
  swap: Swap,
  id: Text,
  seen: Seen<Readiness>,
) -> ProofOnly<Bool> fails nothing {
  claim result

  other = swapped(db, user, swap) else return proof_only(true)
  proof tallies_agree(db, other)
  proof second_tallies_agree(db, other)
  writes_alike(
    db,
    other,
    tx,
    (saved, own_tx) => locking.lock(user, edit saved, edit own_tx, id, seen),
  )
}

pub fn drawing_tells_nothing(
  db: State,
  tx: Tx,
  user: User,
  swap: Swap,
  drawing: Drawing,
) -> ProofOnly<Bool> fails nothing {
  claim result

  other = swapped(db, user, swap) else return proof_only(true)
  writes_alike(db, other, tx, (saved, own_tx) => drawing.save(user, edit saved, edit own_tx))
}

// ## Comparing replies

type Reply<T, E> = answered(T) | refused(E)

fn reply<T, E>(call: fn() -> T fails E) -> Reply<T, E> {
  :answered(call() catch refusal { return :refused(refusal) })
}

fn reads_alike<T, E>(a: State, b: State, query: fn(State) -> T fails E) -> ProofOnly<Bool> {
  (first, second) = (reply(() => query(a)), reply(() => query(b)))
  proof_only(identical(first, second))
}

fn writes_alike<T, E>(
  a: State,
  b: State,
  tx: Tx,
  mutation: fn(edit State, edit Tx) -> T fails E,
) -> ProofOnly<Bool> {
  (first, second) = (dry_run(a, tx, mutation), dry_run(b, tx, mutation))
  proof_only(identical(first, second))
}

fn dry_run<T, E>(db: State, tx: Tx, mutation: fn(edit State, edit Tx) -> T fails E) -> Reply<T, E> {
  var own_db = copy db, own_tx = copy tx

  // allow(lost-edit): only the reply is compared
  reply(() => mutation(edit own_db, edit own_tx))
}

spec fn disputes_agree(a: State, b: State) -> Bool {
  every round_id: Text {
    every number: Int {
      disputes.has_dispute(a, round_id, number) == disputes.has_dispute(b, round_id, number)
    }
  }
}

proof fn second_tallies_agree(a: State, b: State) {
  require identical(a.proposals, b.proposals), identical(a.ties, b.ties), disputes_agree(a, b)
  require every key: Pairing {
    a.first_scores.row(key)?.revision == b.first_scores.row(key)?.revision
  }

  require every key: Pairing { a.second_scores.has(key) == b.second_scores.has(key) }

  claim every round_id: Text {
    every numbers: List<Int> {
      progress.disputed(a, round_id, numbers) == progress.disputed(b, round_id, numbers)
    }
  }

  claim every round_id: Text {
    every numbers: List<Int> {
      every ids: List<Text> {
        progress.second_tally(a, round_id, numbers, ids)
          == progress.second_tally(b, round_id, numbers, ids)
      }
    }
  }

  tallies_agree(a, b)
  prove every round_id: Text {
    every numbers: List<Int> {
      progress.disputed(a, round_id, numbers) == progress.disputed(b, round_id, numbers)
    }
  } by {
    prove numbers.map(number => (number, disputes.is_disputed(a, round_id, number)))
      == numbers.map(number => (number, disputes.is_disputed(b, round_id, number)))
  }
}

proof fn tallies_agree(a: State, b: State) {
  require identical(a.proposals, b.proposals), identical(a.ties, b.ties)
  require every key: Pairing {
    a.first_scores.row(key)?.revision == b.first_scores.row(key)?.revision
  }

  claim every round_id: Text {
    every numbers: List<Int> {
      every ids: List<Text> {
        progress.tally(a, round_id, numbers, ids) == progress.tally(b, round_id, numbers, ids)
      }
    }
  }

  prove every key: Pairing {
    progress.status(a, key.0, key.1, key.2) == progress.status(b, key.0, key.1, key.2)
  }
}

// The counts for some proposals depend on the scores of no others.
proof fn counts_agree(a: State, b: State, round_id: Str, numbers: [Int]) {
  require have_same_scores(a, b, round_id, numbers)

  claim every ids: List<Text> {
    progress.tally(a, round_id, numbers, ids) == progress.tally(b, round_id, numbers, ids)
  }

  claim every ids: List<Text> {
    progress.second_tally(a, round_id, numbers, ids)
      == progress.second_tally(b, round_id, numbers, ids)
  }

  prove every number in numbers {
    every id: Text {
      progress.status(a, round_id, number, id) == progress.status(b, round_id, number, id)
    }
  }
}

// Nor does which of them are disputed.
proof fn same_are_disputed(a: State, b: State, round_id: Str, numbers: [Int]) {
  require have_same_scores(a, b, round_id, numbers)

  claim progress.disputed(a, round_id, numbers) == progress.disputed(b, round_id, numbers)

  prove every number in numbers {
    every id: Text {
      disputes.saved_first(a, (round_id, number, id))
        == disputes.saved_first(b, (round_id, number, id))
    }
  }

  prove every number in numbers {
    disputes.has_dispute(a, round_id, number) == disputes.has_dispute(b, round_id, number)
  }

  prove every number in numbers {
    disputes.is_disputed(a, round_id, number) == disputes.is_disputed(b, round_id, number)
  }

  prove numbers.map(number => (number, disputes.is_disputed(a, round_id, number)))
    == numbers.map(number => (number, disputes.is_disputed(b, round_id, number)))
}

spec fn have_same_scores(a: State, b: State, round_id: Str, numbers: [Int]) -> Bool {
  identical(a.proposals, b.proposals)
    and identical(a.ties, b.ties)
    and identical(a.second_looks, b.second_looks)
    and every number in numbers {
      every id: Text {
        identical(
          a.first_scores.row((round_id, number, id)),
          b.first_scores.row((round_id, number, id)),
        )
          and a.second_scores.has((round_id, number, id))
            == b.second_scores.has((round_id, number, id))
      }
    }
}
