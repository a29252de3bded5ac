// A tie keeps a reviewer from scoring a proposal. They can declare it, a curator can record it, or
// both.
import calls { Seen }
import fields
import server/backend { Tx, User }
import ../share/labels { proposal_label }
import ./access
import ./account
import ./deleting
import ./history
import ./state { Pairing, Reason, Side, State, Tie }

// Makes a row for each declaration or record of a tie to the proposal, from the reviewer's id, the
// side and the reason. So a tie that both sides have entered has two.
fn rows_for<T: Owned>(
  db: State,
  user: User,
  round_id: Str,
  number: Int,
  row: fn(Str, Side, Str) -> T,
) -> List<T> {
  access.ties(db, user, round_id, number).flat_map(((reviewer_id, tie)) => {
    Side.all.filter_map(side => row(reviewer_id, side, try tie.reason_from(side)))
  })
}

// A row on a proposal's screen.
pub data ListedTie {
  reviewer_id: Text,
  name: Text,
  reason: Text,
  entered_by: Side,
  is_yours: Bool,
  may_remove: Bool,
}

export query list(user: User, db: State, round_id: Text, number: Int) -> List<ListedTie> {
  round = access.round(db, user, round_id)
  rows_for(db, user, round_id, number, (reviewer_id, side, reason) => ListedTie {
    reviewer_id,
    name: account.name_of(db, reviewer_id),
    reason,
    entered_by: side,
    is_yours: reviewer_id == user.id,
    may_remove: not db.locks.has(round_id)
      and access.may_remove_tie(db, user, round, (round_id, number, reviewer_id), side),
  })
}

// A row in a set-aside round's table. It has no button, and asking `may_remove` for every tie of a
// large round would be slow.
pub data RoundTie {
  number: Int,
  proposal: Text,
  reviewer_id: Text,
  name: Text,
  reason: Text,
  entered_by: Side,
}

pub RoundTie is fields.Fields

// It has the ties of those who have left the panel too.
export query of_round(user: User, db: State, round_id: Text) -> List<RoundTie> {
  access.proposals(db, user, round_id).flat_map(((number, proposal)) => {
    rows_for(db, user, round_id, number, (reviewer_id, side, reason) => RoundTie {
      number,
      proposal: proposal_label(number, proposal.title),
      reviewer_id,
      name: account.name_of(db, reviewer_id),
      reason,
      entered_by: side,
    })
  })
}

export mutation declare(
  user: User,
  edit db: State,
  edit tx: Tx,
  round_id: Text,
  number: Int,
  reason: Reason,
) {
  // No record by a curator gets in its way.
  spec pairing = (round_id, number, user.id)
  claim succeeds == may_be_entered(old db, pairing, :reviewer)
  claim if succeeds { db.ties.row(pairing)?.declared == reason }

  _ = access.proposal_to_review(db, user, round_id, number)
  add(edit db, edit tx, (round_id, number, user.id), :reviewer, reason)
}

export mutation record(
  user: User,
  edit db: State,
  edit tx: Tx,
  round_id: Text,
  number: Int,
  reviewer_id: Text,
  reason: Reason,
) {
  // Nor does the reviewer's declaration get in the way of this.
  spec pairing = (round_id, number, reviewer_id)
  claim succeeds
    == (access.round_to_run(old db, user, round_id) succeeds
      and may_be_entered(old db, pairing, :curator))
  claim if succeeds { db.ties.row(pairing)?.recorded == reason }

  _ = access.proposal_to_change(db, user, round_id, number)
  if not access.round(db, user, round_id).panel.has(reviewer_id) {
    fail calls.invalid("Choose someone who is on the panel.", field: "reviewer_id")
  }

  add(edit db, edit tx, (round_id, number, reviewer_id), :curator, reason)
}

// The round isn't locked, and has that proposal and that reviewer. This side hasn't yet entered it.
spec fn may_be_entered(db: State, pairing: Pairing, side: Side) -> Bool {
  ((round_id, number, reviewer_id), tie) = (pairing, db.ties.row(pairing))
  db.locks.row(round_id) is none
    and db.proposals.row((round_id, number)) is not none
    and db.rounds.row(round_id)?.panel.has(reviewer_id) == true
    and if side is :reviewer { tie?.declared is none } else { tie?.recorded is none }
}

// Adds or removes one side's entry, and leaves the other's as it is.
fn set_reason(edit db: State, pairing: Pairing, side: Side, reason: Reason?) {
  tie = db.ties.get(pairing)
  (declared, recorded) = match side {
    :reviewer => (reason, tie?.recorded)
    :curator => (tie?.declared, reason)
  }

  if declared is none and recorded is none {
    db.ties.remove(pairing)
  } else {
    db.ties.put(pairing, Tie { declared, recorded })
  }
}

// Any score goes for good, and doesn't come back if the tie is removed.
fn add(edit db: State, edit tx: Tx, pairing: Pairing, side: Side, reason: Reason) {
  if db.ties.get(pairing) is some(tie) and tie.reason_from(side) is not none {
    fail calls.invalid("That tie is already on record.")
  }

  set_reason(edit db, pairing, side, reason)
  deleted = deleting.first_scores(edit db, [pairing])
  act = "entered {describe(db, pairing, side)} ({reason}){deleted.clause()}"
  history.record(edit db, edit tx, pairing.0, act)
}

// A reviewer removes their declaration, and a curator removes the record.
export mutation remove(
  user: User,
  edit db: State,
  edit tx: Tx,
  round_id: Text,
  number: Int,
  reviewer_id: Text,
  reason: Seen<Text>,
) {
  round = access.round_to_take_part_in(db, user, round_id)
  pairing: Pairing = (round_id, number, reviewer_id)
  tie = db.ties.get(pairing) else return
  for side in Side.all {
    if tie.reason_from(side) is some(saved)
        and access.may_remove_tie(db, user, round, pairing, side) {
      reason.check_unchanged(saved)
      set_reason(edit db, pairing, side, none)
      history.record(edit db, edit tx, round_id, "removed {describe(db, pairing, side)}")
      return
    }
  }

  fail calls.forbidden("A tie can only be removed by the reviewer or the curators who entered it.")
}

fn describe(db: State, pairing: Pairing, side: Side) -> Text {
  (_, number, reviewer_id) = pairing
  match side {
    :reviewer => "their own tie to proposal {number}"
    :curator => "{account.name_of(db, reviewer_id)}'s tie to proposal {number}"
  }
}
