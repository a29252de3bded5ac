// What the rules ask of a State. A few of these are public for the sake of claims. Those open
// scores, so main.stet keeps other code from calling them.
part of state

// ## People

// Whether this change is made by a curator who has no seat and no tie in the round, and no bar.
fn is_by_curator(before: State, tx: saved_state.Tx, round_id: Str) -> Bool {
  if tx.role < Role.curator.rank() { return false }
  round = before.rounds.get(round_id) else return true  // They're starting it.
  not round.panel.has(tx.user_id)
    and not round.barred.has(tx.user_id)
    and not before.has_tie_in(round_id, tx.user_id)
}

fn State.is_on_panel(self, round_id: Str, user_id: Str) -> Bool {
  @rounds.get(round_id) is some(round) and round.panel.has(user_id)
}

fn State.may_have_score(self, pairing: Pairing) -> Bool {
  (round_id, number, reviewer_id) = pairing
  @proposals.has((round_id, number))
    and @is_on_panel(round_id, reviewer_id)
    and not @ties.has(pairing)
}

// ## Scores

pub fn State.first_at(self, key: Pairing) -> Score? {
  @first_scores.get(key)?.assessment.read(private_rows.read_as(key.2))?.score
}

pub fn State.second_at(self, key: Pairing) -> Score? {
  @second_scores.get(key)?.assessment.read(private_rows.read_as(key.2))?.score
}

fn State.score_at(self, key: Pairing, basis: Basis) -> Score? {
  if basis is :counted and @second_scores.has(key) { @second_at(key) } else { @first_at(key) }
}

// Every such score for the proposal is within the range, and someone gave each of its ends.
pub fn State.is_true_range(self, round_id: Str, entry: cutoff.Entry, basis: Basis) -> Bool {
  keys = @first_scores.keys_in(:under((round_id, entry.number)))
  keys.all(key => @score_at(key, basis) is some(score) and entry.low <= score <= entry.high)
    and keys.any(key => @score_at(key, basis) == entry.low)
    and keys.any(key => @score_at(key, basis) == entry.high)
}

pub fn State.has_firsts_apart(self, round_id: Str, number: Int) -> Bool {
  claim result == any low_id: Text {
    any high_id: Text {
      @are_apart((round_id, number, low_id), (round_id, number, high_id))
    }
  }

  keys = @first_scores.keys_in(:under((round_id, number)))
  keys.any(low_key => keys.any(high_key => @are_apart(low_key, high_key)))
}

fn State.are_apart(self, low_key: Pairing, high_key: Pairing) -> Bool {
  @first_at(low_key) is some(low) and @first_at(high_key) is some(high) and high - low >= 2
}

// One of the proposal's first scores is no higher than this second score, and one is no lower.
pub fn State.is_within_firsts(self, key: Pairing) -> Bool {
  claim result
    == (@second_at(key) is some(given)
      and any id: Text { @first_at((key.0, key.1, id)) is some(low) and low <= given }
      and any id: Text {
        @first_at((key.0, key.1, id)) is some(high) and high >= given
      })

  second = @second_at(key) else return false
  keys = @first_scores.keys_in(:under((key.0, key.1)))
  keys.any(other => @first_at(other) is some(low) and low <= second)
    and keys.any(other => @first_at(other) is some(high) and high >= second)
}

// ## What a change did

fn has_lost_first(before: State, after: State, round_id: Str, number: Int) -> Bool {
  claim result == any id: Text {
    before.first_scores.row((round_id, number, id)) is not none
      and after.first_scores.row((round_id, number, id)) is none
  }

  before.first_scores.keys_in(:under((round_id, number)))
    .any(key => not after.first_scores.has(key))
}

fn has_new_event(before: State, after: State, round_id: Str) -> Bool {
  after.history.count_under(round_id) > before.history.count_under(round_id)
}
