// A second look lets those who scored a disputed proposal compare notes, and narrow its range.
import calls { Edit, Seen }
import server/backend { Tx, User }
import server/private_rows { Private }
import ./access
import ./account
import ./disputes
import ./history
import ./progress { Tally }
import ./sealed
import ./state { Assessment, Pairing, SecondLook, SecondScore, State }

// `missing` is how many scores the curator was told that they'd go without. Scores keep arriving,
// so they're only stopped if it has grown.
export mutation open(user: User, edit db: State, edit tx: Tx, round_id: Text, missing: Seen<Int>) {
  (round, numbers) = (access.round_to_change(db, user, round_id), db.numbers(round_id))
  if db.second_looks.get(round_id) is some(earlier) {
    fail calls.invalid("{account.name_of(db, earlier.by)} has already opened the second look.")
  }

  if numbers.is_empty() {
    fail calls.invalid("There are no proposals, so there's nothing to look at again.")
  }

  if progress.numbers_with(db, round_id, scores: 0).first() is some(number) {
    fail calls.invalid("Proposal {number} has no score yet, so the second look can't be opened.")
  }

  scores = progress.tally(db, round_id, numbers, round.panel)
  missing.check_unchanged(
    max(missing.value, scores.wanted - scores.given),
    message: "More scores are missing now, so nothing was opened. Look it over, and try again.",
  )

  db.second_looks.insert(round_id, SecondLook { by: user.id, at: tx.now })
  history.record(edit db, edit tx, round_id, "opened the second look")
}

// `first_assessments` is none for someone who didn't give one, and for everyone after the lock.
pub data Dispute {
  first_assessments: List<Assessment>?,
  second_scores: Tally,
  own_second: Assessment?,
}

// Returns none for a proposal that isn't disputed.
export query dispute(user: User, db: State, round_id: Text, number: Int) -> Dispute? {
  _ = access.proposal(db, user, round_id, number)
  if not disputes.is_disputed(db, round_id, number) { return none }
  panel = access.round(db, user, round_id).panel
  Dispute {
    first_assessments: disputes.unsigned_assessments(db, user, round_id, number),
    second_scores: progress.second_tally(db, round_id, [number], panel),
    own_second: sealed.own_second(db, user, round_id, number),
  }
}

// `first_scores` is how many the reviewer was shown, so that one that has since been deleted can't
// sway them.
export mutation give(
  user: User,
  edit db: State,
  round_id: Text,
  number: Int,
  first_scores: Seen<Int>,
  change: Edit<Assessment?>,
) -> Assessment? {
  claim if succeeds { db.is_within_firsts((round_id, number, user.id)) }

  access.check_may_score_again(db, user, round_id, number)
  firsts = disputes.unsigned_assessments(db, user, round_id, number) else panic("they gave one")
  first_scores.check_unchanged(
    firsts.size,
    message: "One of the first scores has been deleted. Look at those that are left, and try again.",
  )

  (low, high) = (firsts[0].score, firsts[firsts.size - 1].score)
  second = change.over(sealed.own_second(db, user, round_id, number))
  if second is some(assessment) and low <= assessment.score <= high {
    saved = SecondScore { assessment: Private(user.id, assessment) }
    db.second_scores.put((round_id, number, user.id), saved)
    proof fits_the_rules(db, (round_id, number, user.id), low, high)
    return assessment
  }

  fail calls.invalid("Choose a second score from {low} to {high}.")
}

// `give` tests a score against the ends of the list that the reviewer was shown. rules.stet doesn't
// rely on that list, and reads the table itself. This shows that the one test passes the other.
proof fn fits_the_rules(db: State, pairing: Pairing, low: Int, high: Int) {
  require any id: Text {
    db.first_at((pairing.0, pairing.1, id)) is some(first) and first == low
  }

  require any id: Text {
    db.first_at((pairing.0, pairing.1, id)) is some(first) and first == high
  }

  require high - low >= 2, db.second_at(pairing) is some(second) and low <= second <= high

  claim db.has_firsts_apart(pairing.0, pairing.1) and db.is_within_firsts(pairing)
}

export mutation clear(
  user: User,
  edit db: State,
  round_id: Text,
  number: Int,
  seen: Seen<Assessment>,
) {
  _ = access.proposal_to_review(db, user, round_id, number)
  seen.check_unchanged(sealed.own_second(db, user, round_id, number) else return)
  db.second_scores.remove((round_id, number, user.id))
}
