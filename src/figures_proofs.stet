// What the claims on `figures.of_panel` mean, and the lemmas that prove them.
part of figures

// A reviewer's second score or else their first, unless the user has a tie to the proposal.
spec fn open_score(db: State, user: User, pairing: Pairing) -> Score? {
  (round_id, number, _) = pairing
  if db.ties.has((round_id, number, user.id)) { return none }
  first = try db.first_at(pairing)
  db.second_at(pairing) else first
}

spec fn are_open_scores(
  scores: [Counted],
  db: State,
  user: User,
  round_id: Str,
  number: Int,
) -> Bool {
  every counted in scores {
    open_score(db, user, (round_id, number, counted.reviewer_id)) == counted.score
  }
    and every reviewer_id: Text {
      if open_score(db, user, (round_id, number, reviewer_id)) is some(score) {
        scores.has(Counted { reviewer_id, score })
      }
    }
}

// They're this reviewer's, over the round's open scores, and none just if they gave none of those.
spec fn are_true_figures(figures: Figures?, db: State, user: User, round_id: Str, id: Str) -> Bool {
  numbers = db.numbers(round_id)
  own = numbers
    .map(number => open_score(db, user, (round_id, number, id)))
    .filter_map(score => score)
  Figures { mean, lowest_on, highest_on } = figures else return own.is_empty()
  is_rounded_mean(mean, own)
    and lowest_on == numbers.count(number => is_alone_at(:lowest, db, user, (round_id, number, id)))
    and highest_on
      == numbers.count(number => is_alone_at(:highest, db, user, (round_id, number, id)))
}

// The exact mean is from 0.05 below this one to just under 0.05 above it.
spec fn is_rounded_mean(mean: Mean, scores: [Score]) -> Bool {
  (hundredths, total) = (10 * mean.units, scores.sum(score => Int(score)))
  (hundredths - 5) * scores.size <= 100 * total < (hundredths + 5) * scores.size
}

// The proposal has other scores, and this one is below them all, or above them all.
spec fn is_alone_at(end: End, db: State, user: User, pairing: Pairing) -> Bool {
  (round_id, number, own_id) = pairing
  open_score(db, user, pairing) is some(own)
    and any id: Text {
      id != own_id and open_score(db, user, (round_id, number, id)) is not none
    }
    and every id: Text {
      if id != own_id and open_score(db, user, (round_id, number, id)) is some(other) {
        if end is :lowest { own < other } else { own > other }
      }
    }
}

// ## The code meets those definitions

// A list that has an open score for each of a proposal's first scores leaves none out.
proof fn all_are_counted(scores: [Counted], db: State, user: User, round_id: Str, number: Int) {
  spec keys = db.first_scores.keys_in(:under((round_id, number)))

  require scores.map(counted => counted.reviewer_id) == keys.map(key => key.2)
  require every counted in scores {
    open_score(db, user, (round_id, number, counted.reviewer_id)) == counted.score
  }

  claim are_open_scores(scores, db, user, round_id, number)

  prove every id: Text {
    if db.first_at((round_id, number, id)) is not none { keys.has((round_id, number, id)) }
  }
}

proof fn one_proposal_agrees(scores: [Counted], db: State, user: User, pairing: Pairing) {
  require are_open_scores(scores, db, user, pairing.0, pairing.1)

  claim score_from(pairing.2, scores) == open_score(db, user, pairing)
  claim (end_held_by(pairing.2, scores) == :lowest) == is_alone_at(:lowest, db, user, pairing)
  claim (end_held_by(pairing.2, scores) == :highest) == is_alone_at(:highest, db, user, pairing)
}

proof fn all_proposals_agree(
  proposals: [List<Counted>],
  db: State,
  user: User,
  round_id: Str,
  id: Str,
) {
  spec numbers = db.numbers(round_id)

  require proposals.size == numbers.size
  require every i in 0..numbers.size {
    are_open_scores(proposals[i], db, user, round_id, numbers[i])
  }

  claim are_true_figures(figures_of(id, proposals), db, user, round_id, id)

  prove every i in 0..numbers.size {
    score_from(id, proposals[i]) == open_score(db, user, (round_id, numbers[i], id))
      and (end_held_by(id, proposals[i]) == :lowest)
        == is_alone_at(:lowest, db, user, (round_id, numbers[i], id))
      and (end_held_by(id, proposals[i]) == :highest)
        == is_alone_at(:highest, db, user, (round_id, numbers[i], id))
  } by {
    one_proposal_agrees(proposals[i], db, user, (round_id, numbers[i], id))
  }

  prove proposals.map(scores => score_from(id, scores))
    == numbers.map(number => open_score(db, user, (round_id, number, id)))
  prove proposals.map(scores => end_held_by(id, scores) == :lowest)
    == numbers.map(number => is_alone_at(:lowest, db, user, (round_id, number, id)))
  prove proposals.map(scores => end_held_by(id, scores) == :highest)
    == numbers.map(number => is_alone_at(:highest, db, user, (round_id, number, id)))
}

// ## For privacy.stet

pub spec fn have_same_open_scores(a: State, b: State, user: User, round_id: Str) -> Bool {
  every number: Int {
    every id: Text {
      open_score(a, user, (round_id, number, id)) == open_score(b, user, (round_id, number, id))
    }
  }
}

// The reply depends on no score that isn't open to the user.
pub proof fn replies_agree(a: State, b: State, user: User, round_id: Str) {
  require identical(a.rounds, b.rounds), identical(a.proposals, b.proposals)
  require identical(a.ties, b.ties), identical(a.locks, b.locks)
  require if a.locks.has(round_id) { have_same_open_scores(a, b, user, round_id) }

  claim if of_panel(user, a, round_id) returns in_a and of_panel(user, b, round_id) returns in_b {
    identical(in_a, in_b)
  }

  if of_panel(user, a, round_id) returns some(in_a)
      and of_panel(user, b, round_id) returns some(in_b) {
    prove every i in 0..in_a.reviewers.size { in_a.reviewers[i] == in_b.reviewers[i] } by {
      figures_agree(
        a,
        b,
        user,
        round_id,
        in_a.reviewers[i].reviewer_id,
        in_a.reviewers[i].figures,
        in_b.reviewers[i].figures,
      )
    }
  }
}

proof fn figures_agree(
  a: State,
  b: State,
  user: User,
  round_id: Str,
  id: Str,
  in_a: Figures?,
  in_b: Figures?,
) {
  require identical(a.proposals, b.proposals)
  require have_same_open_scores(a, b, user, round_id)
  require are_true_figures(in_a, a, user, round_id, id),
    are_true_figures(in_b, b, user, round_id, id)

  claim in_a == in_b

  spec numbers = a.numbers(round_id)
  prove numbers == b.numbers(round_id)
  prove numbers.map(number => open_score(a, user, (round_id, number, id)))
    == numbers.map(number => open_score(b, user, (round_id, number, id)))
  count_same(
    numbers,
    number => is_alone_at(:lowest, a, user, (round_id, number, id)),
    number => is_alone_at(:lowest, b, user, (round_id, number, id)),
  )
  count_same(
    numbers,
    number => is_alone_at(:highest, a, user, (round_id, number, id)),
    number => is_alone_at(:highest, b, user, (round_id, number, id)),
  )
}
