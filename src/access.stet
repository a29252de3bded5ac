// Who may see and do what. Queries and mutations get their rows from these functions, and don't
// test the user themselves.
import calls
import server/backend { User }
import ./disputes
import ./roles { Role }
import ./state { Event, Lock, Pairing, Proposal, Round, Side, State, Tie }

// ## Rounds

// What someone does in one round.
pub type Duty = curator | reviewer

// Returns none for someone who has nothing to do with the round.
pub fn duty(user: User, round: Round) -> Duty? {
  // Whoever is on the panel is only a reviewer, and nobody else gets in but a curator.
  claim (result == :reviewer) == round.panel.has(user.id)
  claim if user.role < Role.curator.rank() { result != :curator }

  if round.panel.has(user.id) { return :reviewer }
  if user.role >= Role.curator.rank() { :curator } else { none }
}

// They left the panel during its second look, so they may have read the sealed scores.
pub fn is_barred(user: User, round: Round) -> Bool { round.barred.has(user.id) }

// A curator who is barred or has a tie in a round can still read it, but doesn't run it.
pub fn may_run(db: State, user: User, round_id: Str, round: Round) -> Bool {
  duty(user, round) == :curator
    and not is_barred(user, round)
    and not db.has_tie_in(round_id, user.id)
}

// The rounds that the user may see, newest first.
pub fn round_ids(db: State, user: User) -> List<Text> {
  rows = db.rounds.all().reversed().to_list()
  rows.filter(((_, saved)) => duty(user, saved) is not none).map(((id, _)) => id)
}

// Returns the round if the user may see it. A stranger can't tell it from one that doesn't exist.
pub fn round(db: State, user: User, id: Str) -> Round {
  claim succeeds
    == (db.rounds.row(id) is some(saved)
      and (saved.panel.has(user.id) or user.role >= Role.curator.rank()))
  claim if succeeds { identical(db.rounds.row(id), some(result)) }

  if db.rounds.get(id) is some(saved) and duty(user, saved) is not none { return saved }
  fail calls.not_found("There's no such round, or you aren't on its panel.")
}

// Returns the round if the user is one of the curators who run it.
pub fn round_to_run(db: State, user: User, id: Str) -> Round {
  // Nobody else is kept out, so a tie that's gone or is in another round makes no difference.
  claim succeeds
    == (db.rounds.row(id) is some(saved)
      and user.role >= Role.curator.rank()
      and not saved.panel.has(user.id)
      and not saved.barred.has(user.id)
      and every number: Int { db.ties.row((id, number, user.id)) is none })

  saved = round(db, user, id)
  if duty(user, saved) != :curator {
    fail calls.forbidden("You're a reviewer in this round, and only a curator can do that.")
  }

  if is_barred(user, saved) {
    fail calls.forbidden(
      "You sat on this round's panel during its second look, so another curator has to run it."
    )
  }

  if not may_run(db, user, id, saved) {
    fail calls.forbidden("You have a tie in this round, so another curator has to run it.")
  }

  saved
}

// The same, if its scores haven't been locked.
pub fn round_to_change(db: State, user: User, id: Str) -> Round {
  saved = round_to_run(db, user, id)
  check_not_locked(db, id)
  saved
}

// The same, if its proposals can still be entered and edited.
pub fn round_to_write_proposals_in(db: State, user: User, id: Str) -> Round {
  saved = round_to_change(db, user, id)
  if db.second_looks.has(id) {
    fail calls.forbidden("The second look is open, so no proposal can be entered or edited.")
  }

  saved
}

fn check_not_locked(db: State, round_id: Str) {
  if db.locks.has(round_id) {
    fail calls.forbidden("The scores have been locked, so nothing in this round can be changed.")
  }
}

pub fn check_may_start(user: User) {
  if user.role < Role.curator.rank() { fail calls.forbidden("Only a curator can start a round.") }
}

// They would stop being its curator, and might leave it with none.
pub fn check_may_seat(user: User, reviewer_id: Str) {
  if reviewer_id == user.id {
    fail calls.invalid("You can't review a round that you're running.")
  }
}

pub fn lock(db: State, user: User, round_id: Str) -> Lock? {
  _ = round(db, user, round_id)
  db.locks.get(round_id)
}

// A round's events, with their ids, oldest first.
pub fn history(db: State, user: User, round_id: Str) -> List<(Text, Event)> {
  _ = round(db, user, round_id)
  db.history.all().under(round_id).map(row => (row.key().1, row.value()))
}

// ## Proposals

// A round's proposals, with their numbers.
pub fn proposals(db: State, user: User, round_id: Str) -> List<(Int, Proposal)> {
  _ = round(db, user, round_id)
  db.proposals.all().under(round_id).map(row => (row.key().1, row.value()))
}

pub fn proposal(db: State, user: User, round_id: Str, number: Int) -> Proposal {
  _ = round(db, user, round_id)
  db.proposals.get((round_id, number))
    else fail calls.not_found("There's no such proposal. It may have been withdrawn.")
}

pub fn proposal_to_change(db: State, user: User, round_id: Str, number: Int) -> Proposal {
  _ = round_to_change(db, user, round_id)
  proposal(db, user, round_id, number)
}

pub fn proposal_to_review(db: State, user: User, round_id: Str, number: Int) -> Proposal {
  if duty(user, round(db, user, round_id)) != :reviewer {
    fail calls.forbidden("Only the reviewers on a round's panel score or declare ties.")
  }

  check_not_locked(db, round_id)
  proposal(db, user, round_id, number)
}

pub fn proposal_to_score(db: State, user: User, round_id: Str, number: Int) -> Proposal {
  saved = proposal_to_review(db, user, round_id, number)
  if has_tie_to(db, user, round_id, number) {
    fail calls.forbidden("You have a tie to this proposal, so you can't score it.")
  }

  if not db.takes_first_score(round_id, number) {
    fail calls.forbidden("The second look is open, so no first score can be given or changed.")
  }

  saved
}

// ## Ties

// The ties to a proposal, with their reviewers' ids.
pub fn ties(db: State, user: User, round_id: Str, number: Int) -> List<(Text, Tie)> {
  _ = proposal(db, user, round_id, number)
  db.ties.all().under((round_id, number)).map(row => (row.key().2, row.value()))
}

fn has_tie_to(db: State, user: User, round_id: Str, number: Int) -> Bool {
  db.ties.has((round_id, number, user.id))
}

// Those of these proposals that the user has a tie to.
pub fn numbers_tied_to(db: State, user: User, round_id: Str, numbers: [Int]) -> List<Int> {
  numbers.filter(number => has_tie_to(db, user, round_id, number))
}

// The round's other proposals, which may be counted reviewer by reviewer for this user. A count
// that took in one that they have a tie to could tell them who gave it which score.
pub fn numbers_to_count(db: State, user: User, round_id: Str) -> List<Int> {
  db.numbers(round_id).filter(number => not has_tie_to(db, user, round_id, number))
}

// Returns the round if the user is on its panel or runs it, and its scores haven't been locked.
pub fn round_to_take_part_in(db: State, user: User, id: Str) -> Round {
  saved = round(db, user, id)
  if duty(user, saved) == :curator { return round_to_change(db, user, id) }
  check_not_locked(db, id)
  saved
}

pub fn may_remove_tie(
  db: State,
  user: User,
  round: Round,
  pairing: Pairing,
  entered_by: Side,
) -> Bool {
  (round_id, _, reviewer_id) = pairing
  match entered_by {
    :reviewer => reviewer_id == user.id and duty(user, round) == :reviewer
    :curator => reviewer_id != user.id and may_run(db, user, round_id, round)
  }
}

// ## Other people's scores
// These say who may see them. disputes.stet and sealed.stet open them.

// Whether they may compare a proposal's first scores, without names, and give it a second score.
pub fn may_compare_scores(db: State, user: User, round_id: Str, number: Int) -> Bool {
  not db.locks.has(round_id)
    and db.first_scores.has((round_id, number, user.id))
    and disputes.is_disputed(db, round_id, number)
}

pub fn check_may_score_again(db: State, user: User, round_id: Str, number: Int) {
  _ = proposal_to_review(db, user, round_id, number)
  if not may_compare_scores(db, user, round_id, number) {
    fail calls.forbidden("You can only give a second score to a disputed proposal that you scored.")
  }
}

// Whether they may see who gave a proposal which score. This fails for a stranger to the round.
pub fn may_see_who_scored(db: State, user: User, round_id: Str, number: Int) -> Bool {
  _ = round(db, user, round_id)
  db.locks.has(round_id) and not has_tie_to(db, user, round_id, number)
}
