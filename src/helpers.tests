// What the scenes of more than one subject share. Their people come from `signed_in` and `joined`
// in account.tests, and `invited` in people.tests, as in Stet's guide.
import calls { Edit, ExportCall, Seen }
import server/scenarios { TestClient }
import ../share/cutoff { Grains, Score }
import ./account { signed_in }
import ./decision { Decision }
import ./history
import ./locking
import ./panel
import ./people { invited }
import ./proposals { Content }
import ./rounds { Details }
import ./scoring
import ./second_look
import ./state { Assessment, Title }
import ./ties

// ## Starting a round

// A round's id, its curator, and the two reviewers on its panel.
pub data Cast {
  id: Text,
  curator: TestClient,
  ann: TestClient,
  ann_id: Text,
  bo: TestClient,
  bo_id: Text,
}

// Starts a round, and returns its id.
pub fn started(curator: TestClient, grains: Grains) -> Text {
  curator.send(Server.rounds.start(Details { title: "Ryugu", grains }))
}

pub fn content(title: Title) -> Content { Content { title, laboratory: "{title} Lab" } }

const titles: List<Title> = ["Salts", "Clays", "Gases", "Water", "Metal", "Sugar"]

// The proposals are numbered from 1, and have the first of those titles.
pub fn open_round(grains: Grains, proposals: Int) -> Cast {
  (curator, (ann, ann_id), (bo, bo_id)) = (signed_in("admin"), invited("ann"), invited("bo"))
  another_round(Cast { id: "", curator, ann, ann_id, bo, bo_id }, grains, proposals)
}

// The same, with people who have already been invited.
pub fn another_round(cast: Cast, grains: Grains, proposals: Int) -> Cast {
  id = started(cast.curator, grains)
  for title in titles[..proposals] {
    _ = cast.curator.send(Server.proposals.add(id, content(title)))
  }

  cast.curator.send(Server.panel.seat(id, [cast.ann_id, cast.bo_id]))
  Cast { ..cast, id }
}

// ## Taking its steps

// The call that gives a proposal its reviewer's first score.
pub fn first_score(id: Str, number: Int, score: Score, note: Str = "") -> ExportCall<Assessment?> {
  Server.scoring.give(id, number, Seen.of(1), Edit.of(none, Assessment { score, note }))
}

// The call that gives a second score where this reviewer has none, from a screen that's up to date.
pub fn second_score(
  reviewer: TestClient,
  id: Str,
  number: Int,
  score: Score,
  note: Str = "",
) -> ExportCall<Assessment?> {
  shown: Int = reviewer.send(Server.second_look.dispute(id, number))?.first_assessments?.size else 0
  Server.second_look.give(id, number, Seen.of(shown), Edit.of(none, Assessment { score, note }))
}

// Scores the proposals in order, and skips those that have none.
pub fn score_all(reviewer: TestClient, id: Str, scores: [Score?]) {
  for i, wanted in scores {
    if wanted is some(score) { _ = reviewer.send(first_score(id, i + 1, score)) }
  }
}

// The call that locks the round as it is now.
pub fn locking_call(cast: Cast) -> ExportCall<()> {
  Server.locking.lock(cast.id, Seen.of(cast.curator.send(Server.locking.readiness(cast.id))))
}

// The call that opens the round's second look as it is now.
pub fn opening_call(cast: Cast) -> ExportCall<()> {
  scores = cast.curator.send(Server.locking.readiness(cast.id)).scores
  Server.second_look.open(cast.id, Seen.of(scores.wanted - scores.given))
}

// ## Reading it back

pub fn decision_of(viewer: TestClient, id: Str) -> Decision {
  viewer.send(Server.decision.one(id)) else panic("the round is locked")
}

// Locks the round, and gives each proposal's range, any first range and its outcome, by number.
pub fn lock_and_read(cast: Cast) -> List<Text> {
  cast.curator.send(locking_call(cast))
  decision_of(cast.curator, cast.id).placings.sorted_by(it => it.entry.number).map(it => {
    first = it.first_range.map(range => " (was {range.low}-{range.high})") else ""
    "{it.entry.low}-{it.entry.high}{first} {it.outcome.name}"
  })
}

pub fn disputed(viewer: TestClient, id: Str) -> List<Int>? {
  viewer.send(Server.rounds.one(id)).second_look?.disputed
}

// The first scores that they're shown on each proposal, as in "499 - 567 -".
pub fn first_scores_shown(viewer: TestClient, id: Str) -> Text {
  viewer.send(Server.proposals.list(id))
    .map(row => {
      shown = viewer.send(Server.second_look.dispute(id, row.number))?.first_assessments
      shown.map(all => all.map(it => "{it.score}").join("")) else "-"
    })
    .join(" ")
}

// The newest line of the round's history.
pub fn last_line(cast: Cast) -> Text { cast.curator.send(Server.history.list(cast.id))[0].sentence }

// ## Rounds that are already scored

// A locked round with two grains. Proposal 1 is accepted, 2 and 3 draw for one, and 4 is declined.
pub fn round_of_four() -> Cast {
  cast = open_round(2, 4)
  score_all(cast.ann, cast.id, [9, 5, 5, 1])
  score_all(cast.bo, cast.id, [10, 7, 6, 2])
  cast.curator.send(locking_call(cast))
  cast
}

// A locked round with three grains. Worked out by hand, the scores 6 and 7 are too close to call.
//
//     proposal   range   best place   worst place
//     1. Salts   1–3     6            6            declined
//     2. Clays   6–7     2            5            lottery
//     3. Gases   9–10    1            2            accepted
//     4. Water   4–7     2            5            lottery
//     5. Metal   6–9     1            5            lottery
//     6. Sugar   6       2            5            lottery
pub fn close_round() -> Cast {
  cast = open_round(3, 6)
  score_all(cast.ann, cast.id, [1, 7, 9, 7, 6, none])
  score_all(cast.bo, cast.id, [3, 6, 10, 4, 9, 6])
  cast.ann.send(Server.ties.declare(cast.id, 6, "Co-author"))
  cast.curator.send(locking_call(cast))
  cast
}

// A round whose panel has Di as well.
pub data WithDi { cast: Cast, di: TestClient, di_id: Text }

// An unlocked round with two grains, on which the panel is split.
//
//     proposal   Ann   Bo   Di
//     1. Salts   9     9    4
//     2. Clays   7     8    7
//     3. Gases   5     7    6
//     4. Water   2     5
pub fn split_round() -> WithDi {
  (cast, (di, di_id)) = (open_round(2, 4), invited("di"))
  cast.curator.send(Server.panel.seat(cast.id, [di_id]))
  _ = cast.ann.send(first_score(cast.id, 1, 9, "Sound"))
  _ = cast.bo.send(first_score(cast.id, 1, 9, "Bold"))
  _ = di.send(first_score(cast.id, 1, 4, "Wasteful"))
  score_all(cast.ann, cast.id, [none, 7, 5, 2])
  score_all(cast.bo, cast.id, [none, 8, 7, 5])
  score_all(di, cast.id, [none, 7, 6])
  WithDi { cast, di, di_id }
}

// The same round in its second look, with one second score on each of proposals 1, 3 and 4.
pub fn narrowed_round() -> WithDi {
  WithDi { cast, di, di_id } = split_round()
  cast.curator.send(opening_call(cast))
  _ = di.send(second_score(di, cast.id, 1, 8, "I misread it"))
  _ = cast.bo.send(second_score(cast.bo, cast.id, 3, 6))
  _ = cast.bo.send(second_score(cast.bo, cast.id, 4, 3))
  WithDi { cast, di, di_id }
}
