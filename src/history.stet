// What has been done in a round, for the whole panel to see. A curator can't see the scores, but
// can still sway a round, as by removing a reviewer, so each such act is on record. Scores are left
// out.
import fields
import server/backend { Tx, User }
import ./access
import ./account
import ./state { Event, State }

// `act` follows the name of whoever made this change, as in "locked the scores".
pub fn record(edit db: State, edit tx: Tx, round_id: Str, act: Str) {
  db.history.insert((round_id, tx.new_id()), Event { by: tx.user_id, at: tx.now, act })
}

// Records a change to someone's account in each unlocked round on whose panel they sit.
pub fn record_for_reviewer(edit db: State, edit tx: Tx, reviewer_id: Str, act: Str) {
  claim every id: Text {
    db.history.count_in(:under(id)) - (old db).history.count_in(:under(id))
      == Int(db.rounds.row(id)?.panel.has(reviewer_id) == true and db.locks.row(id) is none)
  }

  round_ids = db.rounds.all().keys().filter(id => {
    db.rounds.get(id)?.panel.has(reviewer_id) == true and not db.locks.has(id)
  })

  for done, round_id in round_ids {
    invariant every id: Text {
      db.history.count_in(:under(id)) - (old db).history.count_in(:under(id))
        == Int(round_ids[..done].has(id))
    }

    record(edit db, edit tx, round_id, act)
  }
}

pub data ListedEvent { key id: Text, at: Moment, sentence: Text }

pub ListedEvent is fields.Fields

// The newest come first.
export query list(user: User, db: State, round_id: Text) -> List<ListedEvent> {
  access.history(db, user, round_id).reversed().map(((id, event)) => ListedEvent {
    id,
    at: event.at,
    sentence: "{account.name_of(db, event.by)} {event.act}.",
  })
}
