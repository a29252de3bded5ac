// A tie keeps a reviewer from scoring a proposal. They can declare it, or a curator can record it.
import calls { Seen }
import server/backend { Tx, User }
import ./access
import ./account
import ./history
import ./state { Duty, Pairing, Reason, State, Tie }

pub data ListedTie {
  key reviewer_id: Text,
  name: Text,
  reason: Text,
  entered_by: Duty,
  is_yours: Bool,
  may_remove: Bool,
}

export query list(user: User, db: State, round_id: Text, number: Int) -> List<ListedTie> {
  round = access.round(db, user, round_id)
  access.ties(db, user, round_id, number).map(((reviewer_id, tie)) => ListedTie {
    reviewer_id,
    name: account.name_of(db, reviewer_id),
    reason: tie.reason,
    entered_by: tie.entered_by,
    is_yours: reviewer_id == user.id,
    may_remove: not db.locks.has(round_id)
      and access.may_remove_tie(db, user, round, (round_id, number, reviewer_id), tie),
  })
}

export mutation declare(
  user: User,
  edit db: State,
  edit tx: Tx,
  round_id: Text,
  number: Int,
  reason: Reason,
) {
  // No record by a curator gets in its way.
  spec pairing = (round_id, number, user.id)
  claim succeeds == may_be_entered(old db, pairing, :reviewer)
  claim if succeeds { reason_from(db, pairing, :reviewer) == reason }

  _ = access.proposal_to_review(db, user, round_id, number)
  add(edit db, edit tx, (round_id, number, user.id), Tie { reason, entered_by: :reviewer })
}

export mutation record(
  user: User,
  edit db: State,
  edit tx: Tx,
  round_id: Text,
  number: Int,
  reviewer_id: Text,
  reason: Reason,
) {
  // Nor does the reviewer's declaration get in the way of this.
  spec pairing = (round_id, number, reviewer_id)
  claim succeeds
    == (access.round_to_run(old db, user, round_id) succeeds and may_be_entered(old db, pairing, :curator))
  claim if succeeds { reason_from(db, pairing, :curator) == reason }

  _ = access.proposal_to_change(db, user, round_id, number)
  if not access.round(db, user, round_id).panel.has(reviewer_id) {
    fail calls.invalid("Choose someone who is on the panel.", field: "reviewer_id")
  }

  add(edit db, edit tx, (round_id, number, reviewer_id), Tie { reason, entered_by: :curator })
}

// The round isn't locked, and has that proposal and that reviewer. This side hasn't yet entered it.
spec fn may_be_entered(db: State, pairing: Pairing, side: Duty) -> Bool {
  (round_id, number, reviewer_id) = pairing
  db.locks.row(round_id) is none
    and db.proposals.row((round_id, number)) is not none
    and db.rounds.row(round_id)?.panel.has(reviewer_id) == true
    and reason_from(db, pairing, side) is none
}

spec fn reason_from(db: State, pairing: Pairing, side: Duty) -> Reason? {
  (try db.ties.row(pairing)).reason_from(side)
}

// Any score goes for good, and doesn't come back if the tie is removed. It may have swayed the
// proposal's second scores, so they all go with it.
fn add(edit db: State, edit tx: Tx, pairing: Pairing, tie: Tie) {
  if db.ties.has(pairing) { fail calls.invalid("That tie is already on record.") }
  had_score = db.reviews.has(pairing)
  cost = history.deleting(Int(had_score), db.second_scores.count_under((pairing.0, pairing.1)))
  act = "entered {describe(db, pairing, tie)} ({tie.reason}){cost}"
  history.record(edit db, edit tx, pairing.0, act)
  db.ties.insert(pairing, tie)
  db.reviews.remove(pairing)
  if had_score {
    _ = db.second_scores.remove_range(:under((pairing.0, pairing.1)))
  }
}

export mutation remove(
  user: User,
  edit db: State,
  edit tx: Tx,
  round_id: Text,
  number: Int,
  reviewer_id: Text,
  reason: Seen<Text>,
) {
  round = access.round_to_take_part_in(db, user, round_id)
  pairing: Pairing = (round_id, number, reviewer_id)
  tie = db.ties.get(pairing) else return
  if not access.may_remove_tie(db, user, round, pairing, tie) {
    fail calls.forbidden(
      "A tie can only be removed by the reviewer or the curators who entered it."
    )
  }

  reason.check_unchanged(tie.reason)
  db.ties.remove(pairing)
  history.record(edit db, edit tx, round_id, "removed {describe(db, pairing, tie)}")
}

fn describe(db: State, pairing: Pairing, tie: Tie) -> Text {
  (_, number, reviewer_id) = pairing
  match tie.entered_by {
    :reviewer => "their own tie to proposal {number}"
    :curator => "{account.name_of(db, reviewer_id)}'s tie to proposal {number}"
  }
}
