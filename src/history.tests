import calls { Edit, Seen }
import test_tabs { css }
import server/scenarios
import ./decision
import ./helpers { locking_call, open_round, score_all }
import ./main { play }
import ./panel
import ./proposals { content }
import ./rounds { Details }
import ./ties

test "the panel sees all that was done in a round, and how many scores it cost"
    with scenarios, test_tabs {
  play(() => {
    cast = open_round(2, 3)
    (id, curator) = (cast.id, cast.curator)
    score_all(cast.ann, id, [5, 5, 5])
    score_all(cast.bo, id, [4, 4, 4])
    details = curator.send(Server.rounds.one(id)).details
    _ = curator.send(Server.rounds.update(id, Edit.of(details, Details { ..details, grains: 1 })))
    _ = curator.send(Server.proposals.update(id, 1, Edit.of(content("Salts"), content("Ice"))))
    curator.send(Server.proposals.withdraw(id, 3, Seen.of(1)))
    curator.send(Server.ties.record(id, 1, cast.bo_id, "Same institute"))
    curator.send(Server.ties.remove(id, 1, cast.bo_id, Seen.of("Same institute")))
    cast.bo.send(Server.ties.declare(id, 1, "Co-author"))
    curator.send(Server.panel.unseat(id, cast.bo_id, Seen.of(1)))
    curator.send(locking_call(cast))
    curator.send(Server.decision.draw(id))

    expect cast.ann.open_tab("/rounds/{id}/history").texts(css(".event")).reversed() == [
      "Admin started the round, with 2 grains to lend.",
      "Admin entered proposal 1, “Salts”.",
      "Admin entered proposal 2, “Clays”.",
      "Admin entered proposal 3, “Gases”.",
      "Admin seated ann on the panel.",
      "Admin seated bo on the panel.",
      "Admin changed the number of grains from 2 to 1.",
      "Admin edited proposal 1, “Ice”.",
      "Admin withdrew proposal 3, “Gases”, which deleted 2 scores.",
      "Admin entered bo's tie to proposal 1 (Same institute), which deleted 1 score.",
      "Admin removed bo's tie to proposal 1.",
      "bo entered their own tie to proposal 1 (Co-author).",
      "Admin took bo off the panel, which deleted 1 score.",
      "Admin locked the scores.",
      "Admin drew the lots.",
    ]
    expect cast.bo.send(Server.history.list(id)) fails e and e.kind is :not_found
  })
}
