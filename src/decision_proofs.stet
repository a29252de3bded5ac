// What the claims on `decision.one` mean, and the lemmas that prove them.
part of decision

// It has the locked ranges and the round's grains, and lists each of the round's proposals once.
spec fn is_true_decision(decision: Decision, db: State, round_id: Str) -> Bool {
  outcomes = decision.placings.map(placing => (placing.entry, placing.outcome))
  db.locks.row(round_id)?.contest == decision.contest
    and db.rounds.row(round_id)?.grains == decision.contest.grains
    and db.lists_proposals(round_id, entries_in(outcomes))
    and are_true_outcomes(outcomes, decision.contest, db.draws.row(round_id))
}

// So the panel can work the draw out again, and no outcome is shown beside the wrong laboratory.
spec fn has_true_details(decision: Decision, db: State, round_id: Str) -> Bool {
  decision.drawn?.seed == db.draws.row(round_id)?.seed
    and every placing in decision.placings { is_true_placing(placing, db, round_id) }
}

spec fn has_true_signatures(decision: Decision, db: State, round_id: Str) -> Bool {
  db.locks.row(round_id) is some(lock)
    and is_signed(decision.locked, db, lock.by, lock.at)
    and if db.draws.row(round_id) is some(done) {
      decision.drawn is some(shown) and is_signed(shown.signature, db, done.by, done.at)
    }
}

spec fn is_signed(signature: Signature, db: State, user_id: Str, at: Moment) -> Bool {
  signature.name == (db.names.row(user_id) else "") and signature.at == at
}

spec fn is_true_placing(placing: Placing, db: State, round_id: Str) -> Bool {
  db.proposals.row((round_id, placing.entry.number)) is some(proposal)
    and (placing.title, placing.laboratory) == (proposal.title, proposal.laboratory)
    and is_true_lot(placing.lot, db.draws.row(round_id), placing.entry)
    and db.locks.row(round_id) is some(lock)
    and is_true_first_range(placing, lock.first_ranges)
}

spec fn is_true_first_range(placing: Placing, saved: [Entry]) -> Bool {
  shown = placing.first_range
    else return every first in saved { first.number != placing.entry.number }
  saved.has(shown) and shown.number == placing.entry.number
}

spec fn is_true_lot(shown: Lot?, drawn: Draw?, entry: Entry) -> Bool {
  done = drawn else return shown is none
  in_order = done.lots.winners + done.lots.others
  lot = shown else return not in_order.has(entry)
  in_order.get(lot.place - 1) == entry and lot.ticket == lottery.ticket(done.seed, entry.number)
}

// Each entry is listed once, with its true outcome. The awards never outnumber the grains, and once
// nobody is waiting for the draw, no grain is left over while a proposal goes without.
spec fn are_true_outcomes(outcomes: [(Entry, Outcome)], contest: Contest, drawn: Draw?) -> Bool {
  is_permutation(entries_in(outcomes), contest.entries)
    and every row in outcomes { row.1 == true_outcome(contest, drawn, row.0) }
    and awards_in(outcomes) <= contest.grains
    and if outcomes.all(row => row.1 != :in_lottery) {
      awards_in(outcomes) == min(contest.grains, outcomes.size)
    }
}

spec fn true_outcome(contest: Contest, drawn: Draw?, entry: Entry) -> Outcome {
  match (contest.verdict(entry), drawn) {
    (:accepted, _) => :accepted
    (:declined, _) => :declined
    (:lottery, none) => :in_lottery
    (:lottery, some(done)) => if done.lots.winners.has(entry) { :won } else { :lost }
  }
}

spec fn entries_in(outcomes: [(Entry, Outcome)]) -> [Entry] { outcomes.map(row => row.0) }

spec fn awards_in(outcomes: [(Entry, Outcome)]) -> Int {
  outcomes.count(row => row.1 is :accepted | :won)
}

// ## The proof

// What a valid State says of one round.
spec fn is_sound(contest: Contest, drawn: Draw?) -> Bool {
  contest.entries.all_distinct(entry => entry.number)
    and if drawn is some(done) { state.settles(done.lots, contest) }
}

// The outcomes of just the entries that have this verdict.
spec fn is_group(
  outcomes: [(Entry, Outcome)],
  contest: Contest,
  drawn: Draw?,
  verdict: cutoff.Verdict,
) -> Bool {
  is_permutation(entries_in(outcomes), contest.entries_with(verdict))
    and every row in outcomes { row.1 == true_outcome(contest, drawn, row.0) }
}

proof fn each_is_drawn_once(contest: Contest, lots: lottery.Lots) {
  require contest.entries.all_distinct(entry => entry.number), state.settles(lots, contest)

  claim every entry in lots.winners { contest.verdict(entry) is :lottery }
  claim every entry in lots.others {
    contest.verdict(entry) is :lottery and not lots.winners.has(entry)
  }

  prove contest.entries_with(:lottery).all_distinct(entry => entry.number)

  permutation_distinct(
    lots.winners + lots.others,
    contest.entries_with(:lottery),
    entry => entry.number,
  )
  prove every entry in lots.winners + lots.others { contest.entries_with(:lottery).has(entry) }
}

proof fn groups_join(
  contest: Contest,
  drawn: Draw?,
  accepted: [(Entry, Outcome)],
  close_calls: [(Entry, Outcome)],
  declined: [(Entry, Outcome)],
) {
  require is_sound(contest, drawn)
  require is_group(accepted, contest, drawn, :accepted), awards_in(accepted) == accepted.size
  require is_group(close_calls, contest, drawn, :lottery),
    awards_in(close_calls) == (drawn?.lots.winners.size else 0)
  require is_group(declined, contest, drawn, :declined), awards_in(declined) == 0

  claim are_true_outcomes(accepted + close_calls + declined, contest, drawn)

  cutoff_proofs.clear_winners_fit(contest)
  cutoff_proofs.enough_are_left(contest)
  cutoff_proofs.each_has_one_verdict(contest)
  spec all = accepted + close_calls + declined
  prove entries_in(all) == entries_in(accepted) + entries_in(close_calls) + entries_in(declined)
  prove is_permutation(entries_in(all), contest.entries)
  prove awards_in(all) == contest.entries_with(:accepted).size + awards_in(close_calls)
  prove all.size == contest.entries.size

  // With no draw and nobody waiting, there were no close calls.
  if drawn is none and close_calls.size > 0 {
    prove entries_in(close_calls).has(close_calls[0].0)
    prove contest.entries_with(:lottery).has(close_calls[0].0)
    prove all[accepted.size].1 == :in_lottery
  }
}
