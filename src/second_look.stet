// A second look lets those who scored a disputed proposal compare notes, and narrow its range.
import calls { Seen }
import server/backend { Tx, User }
import ./access
import ./account
import ./history
import ./progress
import ./state { Assessment, SecondLook, State }

// `missing` is how many scores the curator was told that they'd go without. Scores keep arriving,
// so they're only stopped if it has grown.
export mutation open(user: User, edit db: State, edit tx: Tx, round_id: Text, missing: Seen<Int>) {
  (round, numbers) = (access.round_to_change(db, user, round_id), db.numbers(round_id))
  if db.second_looks.get(round_id) is some(earlier) {
    fail calls.invalid("{account.name_of(db, earlier.by)} has already opened the second look.")
  }

  if numbers.is_empty() {
    fail calls.invalid("There are no proposals, so there's nothing to look at again.")
  }

  if progress.numbers_with(db, round_id, scores: 0).first() is some(number) {
    fail calls.invalid("Proposal {number} has no score yet, so the second look can't be opened.")
  }

  scores = progress.tally(db, round_id, numbers, round.panel)
  missing.check_unchanged(
    max(missing.value, scores.wanted - scores.given),
    message: "More scores are missing now, so nothing was opened. Look it over, and try again.",
  )

  db.second_looks.insert(round_id, SecondLook { by: user.id, at: tx.now })
  history.record(edit db, edit tx, round_id, "opened the second look")
}

// `first_assessments` is none for someone who didn't give one, and for everyone after the lock.
pub data Dispute { first_assessments: List<Assessment>? }

// Returns none for a proposal that isn't disputed.
export query dispute(user: User, db: State, round_id: Text, number: Int) -> Dispute? {
  _ = access.proposal(db, user, round_id, number)
  if not access.is_disputed(db, round_id, number) { return none }
  Dispute { first_assessments: access.unsigned_assessments(db, user, round_id, number) }
}
