// Deleting first scores, as a tie, a removal from the panel and a withdrawal each do.
import ./state { Pairing, State }

// How many of each kind of score were deleted.
pub data Deleted { first_scores: Int = 0, second_scores: Int = 0 }

// Deletes any first scores that these pairings have. Each may have swayed its proposal's second
// scores, so those all go with it.
pub fn first_scores(edit db: State, pairings: [Pairing]) -> Deleted {
  claim every key: Pairing {
    if pairings.has(key) {
      db.first_scores.row(key) is none
    } else {
      identical(db.first_scores.row(key), (old db).first_scores.row(key))
    }
  }

  claim every key: Pairing {
    if loses_first(old db, pairings, key.0, key.1) {
      db.second_scores.row(key) is none
    } else {
      identical(db.second_scores.row(key), (old db).second_scores.row(key))
    }
  }

  var deleted = Deleted {}
  for pairing in pairings {
    if not db.first_scores.has(pairing) { continue }
    db.first_scores.remove(pairing)
    deleted.first_scores += 1
    deleted.second_scores += db.second_scores.remove_range(:under((pairing.0, pairing.1))).size
  }

  deleted
}

// One of these pairings has a first score on that proposal.
spec fn loses_first(db: State, pairings: [Pairing], round_id: Str, number: Int) -> Bool {
  any key in pairings {
    key.0 == round_id and key.1 == number and db.first_scores.row(key) is not none
  }
}

// How the line of history ends, as in ", which deleted 2 scores and 1 second score".
pub fn Deleted.clause(self) -> Text {
  if @first_scores == 0 { return "" }
  var clause = ", which deleted {@first_scores.with_noun("score", "scores")}"
  if @second_scores > 0 {
    clause.add(" and {@second_scores.with_noun("second score", "second scores")}")
  }

  clause
}
