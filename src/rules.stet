// The rules that every change has to follow, in the order that `State.rules` lists them. Each
// compares the State before a change with the State after it. They don't call access.stet or the
// other code that they check, so that one slip can't weaken both.
part of state

// ## Who may do what

fn names_are_own(before: State, after: State, tx: saved_state.Tx) -> Bool {
  tx.role >= Role.curator.rank()
    or after.names.all_changes(before.names, (user_id, _, _) => user_id == tx.user_id)
}

fn only_curators_run(before: State, after: State, tx: saved_state.Tx) -> Bool {
  after.rounds.all_changes(before.rounds, (id, _, _) => is_by_curator(before, tx, id))
    and after.second_looks.all_changes(
      before.second_looks,
      (id, _, _) => is_by_curator(before, tx, id),
    )
    and after.locks.all_changes(before.locks, (id, _, _) => is_by_curator(before, tx, id))
    and after.draws.all_changes(before.draws, (id, _, _) => is_by_curator(before, tx, id))
    and after.set_asides.all_changes(before.set_asides, (id, _, _) => is_by_curator(before, tx, id))
    and after.proposals.all_changes(
      before.proposals,
      (key, _, _) => is_by_curator(before, tx, key.0),
    )
}

// So whoever has sat in a round's second look is always either on its panel or barred.
fn bars_hold(before: State, after: State) -> Bool {
  after.rounds.all_changes(before.rounds, (id, old_round, new_round) => {
    now = new_round else return true
    was = old_round else return now.barred.is_empty()
    is_open = before.second_looks.has(id)
    leavers = was.panel.filter(user_id => is_open and not now.panel.has(user_id))
    was.barred.all(user_id => now.barred.has(user_id))
      and leavers.all(user_id => now.barred.has(user_id))
      and now.barred.all(user_id => was.barred.has(user_id) or leavers.has(user_id))
  })
}

fn scores_are_own(before: State, after: State, tx: saved_state.Tx) -> Bool {
  after.first_scores.all_changes(before.first_scores, (key, _, first) => {
    owner = first?.assessment.owner else return true
    key.2 == tx.user_id and owner == tx.user_id and after.may_have_score(key)
  })
}

// So nobody can drop a score that they don't like.
fn scores_stand(before: State, after: State) -> Bool {
  after.first_scores.all_changes(before.first_scores, (key, _, first) => {
    first is not none or not after.may_have_score(key)
  })
}

fn ties_are_own(before: State, after: State, tx: saved_state.Tx) -> Bool {
  after.ties.all_changes(before.ties, ((round_id, number, reviewer_id), old_tie, new_tie) => {
    if new_tie is none and not after.proposals.has((round_id, number)) { return true }
    may_declare = reviewer_id == tx.user_id and before.is_on_panel(round_id, reviewer_id)
    may_record = reviewer_id != tx.user_id and is_by_curator(before, tx, round_id)
    (may_declare or new_tie?.declared == old_tie?.declared)
      and (may_record or new_tie?.recorded == old_tie?.recorded)
  })
}

// ## The second look

// It only goes when its round is deleted.
fn second_look_is_final(before: State, after: State) -> Bool {
  after.second_looks.all_changes(before.second_looks, (id, earlier, _) => {
    if earlier is not none { return not after.rounds.has(id) }
    after.numbers(id).all(number => after.first_scores.count_under((id, number)) > 0)
  })
}

// Either can still be deleted, and a proposal that has no score left can be given one.
fn first_scores_hold(before: State, after: State) -> Bool {
  after.first_scores.all_changes(before.first_scores, (key, _, first) => {
    first is none
      or not after.second_looks.has(key.0)
      or before.first_scores.count_under((key.0, key.1)) == 0
  })
    and after.proposals.all_changes(before.proposals, (key, _, proposal) => {
      proposal is none or not after.second_looks.has(key.0)
    })
}

fn second_scores_fit(before: State, after: State, tx: saved_state.Tx) -> Bool {
  after.second_scores.all_changes(before.second_scores, (key, _, second) => {
    owner = second?.assessment.owner else return true
    key.2 == tx.user_id
      and owner == tx.user_id
      and after.second_looks.has(key.0)
      and after.first_scores.has(key)
      and after.has_firsts_apart(key.0, key.1)
      and after.is_within_firsts(key)
  })
}

fn second_scores_follow(before: State, after: State, tx: saved_state.Tx) -> Bool {
  after.first_scores.all_changes(before.first_scores, (key, _, first) => {
    first is not none or after.second_scores.count_under((key.0, key.1)) == 0
  })
    and after.second_scores.all_changes(before.second_scores, (key, _, _) => {
      key.2 == tx.user_id
        or not after.proposals.has((key.0, key.1))
        or has_lost_first(before, after, key.0, key.1)
    })
}

// ## The lock, the draw and setting aside

// This goes by the locks in `after`, so the change that locks a round can't edit it either.
fn locks_hold(before: State, after: State) -> Bool {
  State { rounds, proposals, first_scores, ties, second_looks, second_scores, locks, .. } = after
  locks.all_old_rows(before.locks, _ => false)
    and rounds.all_changes(
      before.rounds,
      (id, old_round, _) => old_round is none or not locks.has(id),
    )
    and proposals.all_changes(before.proposals, (key, _, _) => not locks.has(key.0))
    and first_scores.all_changes(before.first_scores, (key, _, _) => not locks.has(key.0))
    and ties.all_changes(before.ties, (key, _, _) => not locks.has(key.0))
    and second_looks.all_changes(before.second_looks, (id, _, _) => not locks.has(id))
    and second_scores.all_changes(before.second_scores, (key, _, _) => not locks.has(key.0))
}

fn locks_are_true(before: State, after: State) -> Bool {
  after.locks.all_changes(before.locks, (id, _, lock) => {
    Lock { contest, first_ranges, .. } = lock else return true
    has_first_ranges = if after.second_looks.has(id) {
      first_ranges.map(entry => entry.number) == after.numbers(id)
    } else {
      first_ranges.is_empty()
    }

    after.rounds.get(id)?.grains == contest.grains
      and contest.entries.map(entry => entry.number) == after.numbers(id)
      and contest.entries.all(entry => after.is_true_range(id, entry, :counted))
      and has_first_ranges
      and first_ranges.all(entry => after.is_true_range(id, entry, :first))
  })
}

fn drawn_once(before: State, after: State) -> Bool {
  after.draws.all_changes(
    before.draws,
    (id, earlier, _) => earlier is none and before.locks.has(id),
  )
}

fn only_close_calls_drawn(before: State, after: State) -> Bool {
  after.draws.all_changes(before.draws, (id, _, draw) => {
    (some(lots), some(contest)) = (draw?.lots, after.locks.get(id)?.contest) else return false
    (drawn, close_calls) = (lots.winners + lots.others, contest.entries_with(:lottery))
    drawn.size == close_calls.size
      and drawn.all(entry => close_calls.has(entry))
      and close_calls.all(entry => drawn.has(entry))
  })
}

fn awards_fit(before: State, after: State) -> Bool {
  after.draws.all_changes(before.draws, (id, _, draw) => {
    (some(lots), some(contest)) = (draw?.lots, after.locks.get(id)?.contest) else return false
    contest.entries_with(:accepted).size + lots.winners.size
      == min(contest.grains, contest.entries.size)
  })
}

// This has its own copy of a ticket's formula, which is the one that the panel is told to check.
fn lowest_tickets_win(before: State, after: State) -> Bool {
  after.draws.all_changes(before.draws, (_, _, draw) => {
    Draw { seed, lots, .. } = draw else return false
    tickets = (lots.winners + lots.others).map(entry => {
      codec.hex(sha256.sha256("{seed}:{entry.number}"))
    })

    every i in 1..tickets.size { tickets[i - 1] <= tickets[i] }
  })
}

// `locks_hold` and `drawn_once` keep its lock and any draw as they were.
fn set_aside_is_final(before: State, after: State) -> Bool {
  after.set_asides.all_changes(
    before.set_asides,
    (id, earlier, _) => earlier is none and before.locks.has(id),
  ) and after.draws.all_changes(before.draws, (id, _, _) => not after.set_asides.has(id))
}

// ## The record

fn history_stands(before: State, after: State) -> Bool {
  after.history.all_changes(
    before.history,
    (key, earlier, _) => earlier is none or not after.rounds.has(key.0),
  )
}

// Each of these rows has the id of whoever made it, and the time that they did.
fn signatures_are_true(before: State, after: State, tx: saved_state.Tx) -> Bool {
  after.locks.all_changes(before.locks, (_, _, row) => {
    row is not some(lock) or (lock.by == tx.user_id and lock.at == tx.now)
  })
    and after.second_looks.all_changes(before.second_looks, (_, _, row) => {
      row is not some(look) or (look.by == tx.user_id and look.at == tx.now)
    })
    and after.draws.all_changes(before.draws, (_, _, row) => {
      row is not some(draw) or (draw.by == tx.user_id and draw.at == tx.now)
    })
    and after.set_asides.all_changes(before.set_asides, (_, _, row) => {
      row is not some(set_aside) or (set_aside.by == tx.user_id and set_aside.at == tx.now)
    })
    and after.history.all_changes(before.history, (_, _, row) => {
      row is not some(event) or (event.by == tx.user_id and event.at == tx.now)
    })
}

// Every change to a round but a score adds a line to its history. So does deleting a score, which
// `scores_stand` only allows along with one of these. A deleted round has no history to add to.
fn changes_are_recorded(before: State, after: State) -> Bool {
  State {
    names: _,
    first_scores: _,
    second_scores: _,
    history: _,
    rounds,
    proposals,
    ties,
    second_looks,
    locks,
    draws,
    set_asides,
  } = after

  rounds.all_changes(
    before.rounds,
    (id, _, round) => round is none or has_new_event(before, after, id),
  )
    and proposals.all_changes(before.proposals, (key, _, _) => has_new_event(before, after, key.0))
    and ties.all_changes(before.ties, (key, _, _) => has_new_event(before, after, key.0))
    and second_looks.all_changes(
      before.second_looks,
      (id, _, look) => look is none or has_new_event(before, after, id),
    )
    and locks.all_changes(before.locks, (id, _, _) => has_new_event(before, after, id))
    and draws.all_changes(before.draws, (id, _, _) => has_new_event(before, after, id))
    and set_asides.all_changes(before.set_asides, (id, _, _) => has_new_event(before, after, id))
}

// The rules can't see accounts, so `people.set_disabled` has a claim that says as much of those.
fn renamings_are_recorded(before: State, after: State) -> Bool {
  after.names.all_changes(before.names, (user_id, earlier, _) => {
    earlier is none or before.rounds.all().to_list().all(((id, round)) => {
      not round.panel.has(user_id) or before.locks.has(id) or has_new_event(before, after, id)
    })
  })
}

// A round's `last_number` never falls, and a new proposal's number is above what it was and within
// what it becomes.
fn numbers_are_new(before: State, after: State) -> Bool {
  after.rounds.all_changes(before.rounds, (_, old_round, new_round) => {
    (some(was), some(now)) = (old_round?.last_number, new_round?.last_number) else return true
    was <= now
  })
    and after.proposals.all_changes(before.proposals, ((round_id, number), earlier, _) => {
      if earlier is not none { return true }
      round = after.rounds.get(round_id) else return false
      (before.rounds.get(round_id)?.last_number else 0) < number <= round.last_number
    })
}

// Otherwise its history would go, and leave its proposals with nothing on record.
fn only_empty_rounds_go(before: State, after: State) -> Bool {
  after.rounds.all_changes(before.rounds, (id, _, round) => {
    round is not none or before.proposals.count_under(id) == 0
  })
}

// ## Invariants, which also hold of the rows that a release starts with

// It takes two tests, since either the score or the tie can come second.
fn no_tied_scores(before: State, after: State) -> Bool {
  after.first_scores.all_changes(
    before.first_scores,
    (key, _, first) => first is none or not after.ties.has(key),
  )
    and after.ties.all_changes(
      before.ties,
      (key, earlier, _) => earlier is not none or not after.first_scores.has(key),
    )
}

fn no_orphans(before: State, after: State) -> Bool {
  after.proposals.all_changes(before.proposals, (key, _, proposal) => {
    proposal is not none or after.first_scores.count_under(key) + after.ties.count_under(key) == 0
  })
}
