// Opens saved scores and notes, for their author, and by name once the round is locked. main.stet
// lists each function that may open one.
import server/backend { User }
import server/private_rows
import ./access
import ./roles { Role }
import ./state { Assessment, State }

pub fn own_first(db: State, user: User, round_id: Str, number: Int) -> Assessment? {
  claim if result is not none {
    db.first_scores.row((round_id, number, user.id))?.assessment.owner == user.id
  }

  first = try db.first_scores.get((round_id, number, user.id))
  first.assessment.read(private_rows.read_as(user.id))
}

pub fn own_second(db: State, user: User, round_id: Str, number: Int) -> Assessment? {
  claim if result is not none {
    db.second_scores.row((round_id, number, user.id))?.assessment.owner == user.id
  }

  second = try db.second_scores.get((round_id, number, user.id))
  second.assessment.read(private_rows.read_as(user.id))
}

// Each reviewer's id, first assessment of a proposal and any second, if the user may see them.
pub fn unsealed_assessments(
  db: State,
  user: User,
  round_id: Str,
  number: Int,
) -> List<(Text, Assessment, Assessment?)>? {
  // They're only shown after the lock, to the panel and curators, and never to someone with a tie.
  claim if succeeds and result is not none {
    db.locks.has(round_id)
      and not db.ties.has((round_id, number, user.id))
      and db.rounds.row(round_id) is some(saved)
      and (saved.panel.has(user.id) or user.role >= Role.curator.rank())
  }

  // They're that proposal's, so a locked round can't open the scores of another.
  claim if succeeds and result is some(shown) {
    every (reviewer_id, assessment, second) in shown {
      db.first_scores.row((round_id, number, reviewer_id))?.assessment
            .read(private_rows.read_as(reviewer_id))
          == assessment
        and db.second_scores.row((round_id, number, reviewer_id))?.assessment
            .read(private_rows.read_as(reviewer_id))
          == second
    }
  }

  // Everyone else who sees the round gets them all.
  claim succeeds
    == (db.rounds.row(round_id) is some(saved)
      and (saved.panel.has(user.id) or user.role >= Role.curator.rank()))
  claim if succeeds and db.locks.has(round_id) and not db.ties.has((round_id, number, user.id)) {
    result is some(shown)
      and shown.map(row => row.0)
        == db.first_scores.keys_in(:under((round_id, number))).map(key => key.2)
  }

  if not access.may_see_who_scored(db, user, round_id, number) { return none }
  db.first_scores.keys_in(:under((round_id, number))).map(key => {
    assessment = db.first_scores.get(key)?.assessment.read(private_rows.read_as(key.2))
      else panic("a score is saved under its owner's id")
    second = db.second_scores.get(key)?.assessment.read(private_rows.read_as(key.2))
    (key.2, copy assessment, second.map(it => copy it))
  })
}
