// What's always true of the saved locks and draws, and what the claims about the panel's list of
// outcomes rest on. `State.rules` proves that every change keeps it true, and `State.invariants`
// tests it on rows that another release saved.
part of state

pub spec fn State.is_valid(self) -> Bool {
  every round_id: Text {
    if @locks.row(round_id) is some(lock) {
      @rounds.row(round_id)?.grains == lock.contest.grains
        and @lists_proposals(round_id, lock.contest.entries)
    }
  }
    and every round_id: Text {
      if @draws.row(round_id) is some(draw) {
        @locks.row(round_id) is some(lock) and settles(draw.lots, lock.contest)
      }
    }
}

pub proof fn new_state_is_valid() { claim State {}.is_valid() }

// Each of the round's proposals has one entry, and nothing else has any.
pub spec fn State.lists_proposals(self, round_id: Str, entries: [cutoff.Entry]) -> Bool {
  numbers = entries.map(entry => entry.number)
  entries.all_distinct(entry => entry.number) and every number: Int {
    numbers.has(number) == (@proposals.row((round_id, number)) is not none)
  }
}

// The lots have each close call once, and their winners take just the grains that were left.
pub spec fn settles(lots: Lots, contest: Contest) -> Bool {
  is_permutation(lots.winners + lots.others, contest.entries_with(:lottery))
    and contest.entries_with(:accepted).size + lots.winners.size
      == min(contest.grains, contest.entries.size)
}

// Tests `is_valid` on every row.
fn State.has_valid_decisions(self) -> Bool {
  claim if result { @is_valid() }

  @locks.all().to_list().all(((id, lock)) => {
    @rounds.get(id)?.grains == lock.contest.grains and @has_numbers(id, lock.contest.entries)
  })
    and @draws.all().to_list().all(((id, draw)) => {
      @locks.get(id) is some(lock) and is_settled(draw.lots, lock.contest)
    })
}

fn State.has_numbers(self, round_id: Str, entries: [cutoff.Entry]) -> Bool {
  claim if result { @lists_proposals(round_id, entries) }

  entries.map(entry => entry.number) == @numbers(round_id)
}

fn is_settled(lots: Lots, contest: Contest) -> Bool {
  claim if result { settles(lots, contest) }

  have_same_entries(lots.winners + lots.others, contest.entries_with(:lottery))
    and contest.entries_with(:accepted).size + lots.winners.size
      == min(contest.grains, contest.entries.size)
}

fn have_same_entries(a: [cutoff.Entry], b: [cutoff.Entry]) -> Bool {
  claim result == is_permutation(a, b)

  (a + b).all(entry => a.count(it => it == entry) == b.count(it => it == entry))
}
