// A second look only narrows. `State.rules` proves that every change keeps that true, whatever is
// deleted after a second score is given.
part of state

pub spec fn State.only_narrows(self) -> Bool {
  every key: Pairing {
    if @second_scores.row(key) is not none {
      @second_looks.row(key.0) is not none
        and @proposals.row((key.0, key.1)) is not none
        and @second_at(key) is some(second)
        and any id: Text { @first_at((key.0, key.1, id)) is some(low) and low <= second }
        and any id: Text {
          @first_at((key.0, key.1, id)) is some(high) and high >= second
        }
    }
  }
}

// That covers a new server, and the rows of a release from before second looks.
pub proof fn starts_narrow(db: State) {
  require every key: Pairing { db.second_scores.row(key) is none }

  claim db.only_narrows()
}

// So no proposal ends up with a better best or a worse worst than its first scores gave it.
pub proof fn no_range_widens(db: State, round_id: Str, first: cutoff.Entry, counted: cutoff.Entry) {
  require db.only_narrows(), first.number == counted.number

  claim if db.is_true_range(round_id, first, :first)
      and db.is_true_range(round_id, counted, :counted) {
    first.low <= counted.low and counted.high <= first.high
  }

  if db.first_scores.keys_in(:under((round_id, first.number))) returns keys {
    if db.is_true_range(round_id, first, :first) {
      prove every id: Text {
        if db.first_at((round_id, first.number, id)) is not none {
          keys.has((round_id, first.number, id))
        }
      }

      prove every id: Text {
        if db.first_at((round_id, first.number, id)) is some(score) {
          first.low <= score <= first.high
        }
      }

      prove every key in keys { key.0 == round_id and key.1 == first.number }
      prove every key in keys {
        if db.second_at(key) is some(score) { first.low <= score <= first.high }
      }

      prove every key in keys {
        if db.score_at(key, :counted) is some(score) { first.low <= score <= first.high }
      }
    }
  }
}
