// How far the scoring has got. This knows who has scored what, and what's disputed, but never what
// they gave. It reads scores with `map`, and filters afterward, since privacy.stet's proofs can
// follow that.
import ./access
import ./disputes
import ./state { State }

// Where one reviewer stands with one proposal. An outdated score was given before the proposal was
// last edited, and still counts.
pub type Status = waiting | outdated | scored | tied

pub fn status(db: State, round_id: Str, number: Int, reviewer_id: Str) -> Status {
  if db.ties.has((round_id, number, reviewer_id)) { return :tied }
  first = db.first_scores.get((round_id, number, reviewer_id)) else return :waiting
  revision = db.proposals.read((round_id, number), proposal => proposal.revision)
  if revision == first.revision { :scored } else { :outdated }
}

// `given` scores are in, of the `wanted` that the panel could give. Some may be `outdated`.
pub data Tally { given: Int, wanted: Int, outdated: Int }

// Counts these reviewers' scores for these proposals.
pub fn tally(db: State, round_id: Str, numbers: [Int], reviewer_ids: [Text]) -> Tally {
  rows = numbers.map(number => reviewer_ids.map(id => status(db, round_id, number, id)))
  statuses = rows.flat_map(row => row)
  Tally {
    given: statuses.count(it => it is :scored | :outdated),
    wanted: statuses.count(it => it is not :tied),
    outdated: statuses.count(it => it is :outdated),
  }
}

pub type Due = first_score | second_score

// What a proposal still needs from this reviewer, if anything.
pub fn due(db: State, round_id: Str, number: Int, reviewer_id: Str) -> Due? {
  if db.locks.has(round_id) { return none }
  own = status(db, round_id, number, reviewer_id)
  if own is :waiting | :outdated and db.takes_first_score(round_id, number) { return :first_score }
  has_just_first =
    own is :scored | :outdated and not db.second_scores.has((round_id, number, reviewer_id))
  if has_just_first and disputes.is_disputed(db, round_id, number) { :second_score } else { none }
}

// The next proposal that needs this reviewer. After the last, it goes back to those they skipped.
pub fn next_to_score(db: State, round_id: Str, reviewer_id: Str, after: Int) -> Int? {
  needs = db.numbers(round_id).map(number => (number, due(db, round_id, number, reviewer_id)))
  left = needs.filter(((number, need)) => number != after and need is not none)
  left.min_by(((number, _)) => (number < after, number))?.0
}

// The numbers of the proposals that have just this many scores.
pub fn numbers_with(db: State, round_id: Str, scores: Int) -> List<Int> {
  counts =
    db.numbers(round_id).map(number => (number, db.first_scores.count_under((round_id, number))))
  counts.filter(((_, count)) => count == scores).map(((number, _)) => number)
}

// ## The second look

// Those of these proposals that are disputed.
pub fn disputed(db: State, round_id: Str, numbers: [Int]) -> List<Int> {
  marked = numbers.map(number => (number, disputes.is_disputed(db, round_id, number)))
  marked.filter(((_, is_disputed)) => is_disputed).map(((number, _)) => number)
}

// Counts these reviewers' second scores for these proposals, which are disputed. One is wanted for
// each first score.
pub fn second_tally(db: State, round_id: Str, numbers: [Int], reviewer_ids: [Text]) -> Tally {
  rows = numbers.map(number => reviewer_ids.map(id => db.second_scores.has((round_id, number, id))))
  Tally {
    given: rows.flat_map(row => row).count(is_given => is_given),
    wanted: tally(db, round_id, numbers, reviewer_ids).given,
    outdated: 0,
  }
}

pub data SecondLookProgress { disputed: List<Int>, scores: Tally }

// Returns none for a round whose second look hasn't been opened.
pub fn second_look(db: State, round_id: Str, reviewer_ids: [Text]) -> SecondLookProgress? {
  if not db.second_looks.has(round_id) { return none }
  numbers = disputed(db, round_id, db.numbers(round_id))
  SecondLookProgress {
    disputed: numbers,
    scores: second_tally(db, round_id, numbers, reviewer_ids),
  }
}
