// Locking a round's scores, which fixes each proposal's range and lets the panel see them.
import calls { Seen }
import server/backend { Tx, User }
import server/private_rows
import ../share/cutoff { Contest, Entry }
import ./access
import ./history
import ./progress { SecondLookProgress, Tally }
import ./state { Basis, Lock, State }

// What a curator knows when they decide to lock. The lists have proposals' numbers.
pub data Readiness {
  grains: Int,
  proposals: List<Int>,
  unscored: List<Int>,
  scored_once: List<Int>,
  scores: Tally,
  second_look: SecondLookProgress?,
}

export query readiness(user: User, db: State, round_id: Text) -> Readiness {
  (round, numbers) = (access.round(db, user, round_id), db.numbers(round_id))
  Readiness {
    grains: round.grains,
    proposals: numbers,
    unscored: progress.numbers_with(db, round_id, scores: 0),
    scored_once: progress.numbers_with(db, round_id, scores: 1),
    scores: progress.tally(db, round_id, numbers, round.panel),
    second_look: progress.second_look(db, round_id, round.panel),
  }
}

export mutation lock(
  user: User,
  edit db: State,
  edit tx: Tx,
  round_id: Text,
  seen: Seen<Readiness>,
) {
  round = access.round_to_change(db, user, round_id)
  seen.check_unchanged(
    readiness(user, db, round_id),
    message: "The round has just changed, so nothing was locked. Look it over, and try again.",
  )

  save_lock(edit db, tx, round_id, round.grains)
  history.record(edit db, edit tx, round_id, "locked the scores")
}

// This opens everyone's scores, but returns nothing, and by the time that it ends they're locked.
pub fn save_lock(edit db: State, tx: Tx, round_id: Str, grains: cutoff.Grains) {
  // It's refused just if there's no proposal, or one that has no score.
  spec numbers = (old db).numbers(round_id)
  claim fails
    == (numbers.is_empty() or any number in numbers {
      (old db).first_scores.count_in(:under((round_id, number))) == 0
    })

  if db.numbers(round_id).is_empty() {
    fail calls.invalid("There are no proposals, so there's nothing to lock.")
  }

  if progress.numbers_with(db, round_id, scores: 0).first() is some(number) {
    fail calls.invalid("Proposal {number} has no score yet, so the scores can't be locked.")
  }

  // Nothing is refused from here on, so no refusal can depend on a score.
  entries = ranges(db, round_id, :counted)
  first_ranges = if db.second_looks.has(round_id) { ranges(db, round_id, :first) } else { [] }
  prove db.lists_proposals(round_id, entries)
  db.locks.insert(round_id, Lock {
    by: tx.user_id,
    at: tx.now,
    contest: Contest { grains, entries },
    first_ranges,
  })
}

fn ranges(db: State, round_id: Str, basis: Basis) -> List<Entry> {
  claim result.map(entry => entry.number) == db.numbers(round_id)
  claim every entry in result { db.is_true_range(round_id, entry, basis) }

  db.numbers(round_id)
    .map(number => range_of(db, round_id, number, basis) else panic("each has a score"))
}

// Returns none for a proposal that nobody has scored.
fn range_of(db: State, round_id: Str, number: Int, basis: Basis) -> Entry? {
  claim (result is none) == (db.first_scores.count_in(:under((round_id, number))) == 0)
  claim if result is some(entry) {
    entry.number == number and db.is_true_range(round_id, entry, basis)
  }

  scores = db.first_scores.keys_in(:under((round_id, number))).map(key => {
    sealed = if basis is :counted and db.second_scores.has(key) {
      db.second_scores.get(key)?.assessment
    } else {
      db.first_scores.get(key)?.assessment
    }

    sealed?.read(private_rows.read_as(key.2))?.score
      else panic("a score is saved under its owner's id")
  })

  cutoff.entry_for(number, scores)
}
