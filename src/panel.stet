// The reviewers whom a curator has seated on a round's panel.
import calls { Seen }
import server/backend { Tx, User }
import server/members
import ./access
import ./account
import ./deleting
import ./history
import ./progress { Tally }
import ./state { Round, State }

// The counts leave out the proposals that the viewer has a tie to. `second_scores` is none in a
// round that has no second look.
pub data Reviewer { key id: Text, name: Text, scores: Tally, second_scores: Tally? }

export query list(user: User, db: State, round_id: Text) -> List<Reviewer> {
  (round, numbers) = (access.round(db, user, round_id), access.numbers_to_count(db, user, round_id))
  disputed = db.second_looks.get(round_id).map(_ => progress.disputed(db, round_id, numbers))
  round.panel.map(id => Reviewer {
    id,
    name: account.name_of(db, id),
    scores: progress.tally(db, round_id, numbers, [id]),
    second_scores: disputed.map(these => progress.second_tally(db, round_id, these, [id])),
  })
}

export mutation seat(user: User, edit db: State, edit tx: Tx, round_id: Text, people: List<Text>) {
  round = access.round_to_change(db, user, round_id)
  check_can_sit(user, tx.members, people)
  add_to_panel(edit db, edit tx, round_id, round, people)
}

fn add_to_panel(edit db: State, edit tx: Tx, round_id: Str, saved: Round, people: [Text])
    fails nothing {
  var round = copy saved
  for id in people {
    // The round only differs from the saved one once its history has grown.
    invariant db.history.count_in(:under(round_id)) >= (old db).history.count_in(:under(round_id))
    invariant identical(round, saved)
      or db.history.count_in(:under(round_id)) > (old db).history.count_in(:under(round_id))

    if round.panel.has(id) { continue }
    round.panel.push(id)
    history.record(edit db, edit tx, round_id, "seated {account.name_of(db, id)} on the panel")
  }

  db.rounds.put(round_id, round)
}

fn check_can_sit(user: User, accounts: members.Members, people: [Text]) {
  if people.is_empty() { fail calls.invalid("Choose someone to seat.") }
  for id in people {
    access.check_may_seat(user, id)
    if accounts.get(id)?.disabled != false {
      fail calls.invalid("One of those people no longer has an account.")
    }
  }
}

// Their scores go. Their ties stay, in case they're seated again.
export mutation unseat(
  user: User,
  edit db: State,
  edit tx: Tx,
  round_id: Text,
  reviewer_id: Text,
  scores_given: Seen<Int>,
) {
  claim if succeeds and (old db).rounds.row(round_id)?.panel.has(reviewer_id) == true {
    every number: Int { db.first_scores.row((round_id, number, reviewer_id)) is none }
  }

  round = access.round_to_change(db, user, round_id)
  if not round.panel.has(reviewer_id) { return }
  scores_given.check_unchanged(count_scores(db, round_id, reviewer_id))

  take_off_panel(edit db, round_id, round, reviewer_id)
  theirs = db.first_scores.keys_in(:under(round_id)).filter(key => key.2 == reviewer_id)
  prove every key in theirs { key.0 == round_id }  // So no locked round is touched.
  deleted = deleting.first_scores(edit db, theirs)
  act = "took {account.name_of(db, reviewer_id)} off the panel{deleted.clause()}"
  history.record(edit db, edit tx, round_id, act)
}

// Their first and second scores together, as the Panel screen shows them.
fn count_scores(db: State, round_id: Str, reviewer_id: Text) -> Int {
  firsts = progress.tally(db, round_id, db.numbers(round_id), [reviewer_id]).given
  seconds = progress.second_look(db, round_id, [reviewer_id])?.scores.given else 0
  firsts + seconds
}

// In a second look they may have read the sealed scores, so they're barred from running the round.
fn take_off_panel(edit db: State, round_id: Str, take round: Round, reviewer_id: Str) {
  round.panel.retain(id => id != reviewer_id)
  if db.second_looks.has(round_id) and not round.barred.has(reviewer_id) {
    round.barred.push(reviewer_id)
  }

  db.rounds.put(round_id, round)
}
