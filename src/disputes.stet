// Which proposals are disputed in a second look, and the first scores that their scorers compare.
// This opens saved scores, so main.stet lists its two public functions.
part disputes_proofs

import server/backend { User }
import server/private_rows
import ../share/cutoff
import ./access
import ./state { Assessment, Pairing, State }

// Anyone who sees the round may know this much of its scores.
pub fn is_disputed(db: State, round_id: Str, number: Int) -> Bool {
  claim result == has_dispute(db, round_id, number)

  if not db.second_looks.has(round_id) { return false }
  scores = first_assessments(db, round_id, number).map(first => first.score)
  cutoff.entry_for(number, scores) is some(range) and range.high - range.low >= 2
}

// A disputed proposal's first assessments, for a reviewer who gave one of them, until the lock.
pub fn unsigned_assessments(
  db: State,
  user: User,
  round_id: Str,
  number: Int,
) -> List<Assessment>? {
  claim (result is not none)
    == (db.first_scores.has((round_id, number, user.id))
      and is_disputed(db, round_id, number)
      and not db.locks.has(round_id))

  // They're just that proposal's, lowest first.
  claim if result is some(shown) {
    every assessment in shown {
      any id: Text { saved_first(db, (round_id, number, id)) == assessment }
    }
  }

  claim if result is some(shown) {
    every id: Text {
      if saved_first(db, (round_id, number, id)) is some(assessment) { shown.has(assessment) }
    }
  }

  claim if result is some(shown) {
    every i in 0..shown.size {
      every j in i..shown.size { shown[i].score <= shown[j].score }
    }
  }

  if not access.may_compare_scores(db, user, round_id, number) { return none }
  assessments = first_assessments(db, round_id, number)

  // Equal scores go by their notes, since the table's order would tell whose they are.
  assessments.sorted_by(assessment => (assessment.score, assessment.note[..]))
}

// Every key has one. This uses `filter_map` since privacy.stet's proofs can't follow a panic here.
fn first_assessments(db: State, round_id: Str, number: Int) -> List<Assessment> {
  claim result
    == db.first_scores.keys_in(:under((round_id, number)))
      .map(key => saved_first(db, key))
      .filter_map(first => first)
  claim every first in result {
    any id: Text { saved_first(db, (round_id, number, id)) == first }
  }

  claim every id: Text {
    if saved_first(db, (round_id, number, id)) is some(first) { result.has(first) }
  }

  db.first_scores.keys_in(:under((round_id, number)))
    .map(key => first_assessment(db, key))
    .filter_map(first => copy first)
}

fn first_assessment(db: State, pairing: Pairing) -> Assessment? {
  claim result == saved_first(db, pairing)

  first = try db.first_scores.get(pairing)
  first.assessment.read(private_rows.read_as(pairing.2))
}
