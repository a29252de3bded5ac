import calls { Edit, Seen }
import test_tabs { css }
import server/scenarios
import ./decision
import ./helpers { content, first_score, locking_call, open_round, score_all }
import ./main { play }
import ./panel
import ./proposals { Content }
import ./rounds { Details }
import ./scoring
import ./state { Assessment }
import ./ties

test "the panel sees all that was done in a round, and how many scores it cost"
    with scenarios, test_tabs {
  play(() => {
    cast = open_round(2, 3)
    (id, curator) = (cast.id, cast.curator)
    score_all(cast.ann, id, [5, 5, 5])
    score_all(cast.bo, id, [4, 4, 4])
    details = curator.send(Server.rounds.one(id)).details
    _ = curator.send(Server.rounds.update(id, Edit.of(details, Details { ..details, grains: 1 })))
    _ = curator.send(Server.proposals.update(id, 1, Edit.of(content("Salts"), content("Ice"))))
    curator.send(Server.proposals.withdraw(id, 3, Seen.of(1)))
    curator.send(Server.ties.record(id, 1, cast.bo_id, "Same institute"))
    curator.send(Server.ties.remove(id, 1, cast.bo_id, Seen.of("Same institute")))
    cast.bo.send(Server.ties.declare(id, 1, "Co-author"))
    curator.send(Server.panel.unseat(id, cast.bo_id, Seen.of(1)))
    curator.send(locking_call(cast))
    curator.send(Server.decision.draw(id))

    expect cast.ann.open_tab("/rounds/{id}/history").texts(css(".event")).reversed() == [
      "Admin started the round, with 2 grains to lend.",
      "Admin entered proposal 1, “Salts”.",
      "Admin entered proposal 2, “Clays”.",
      "Admin entered proposal 3, “Gases”.",
      "Admin seated ann on the panel.",
      "Admin seated bo on the panel.",
      "Admin changed the number of grains from 2 to 1.",
      "Admin edited proposal 1, “Ice”, changing its title from “Salts” to “Ice” and its laboratory from “Salts Lab” to “Ice Lab”.",
      "Admin withdrew proposal 3, “Gases”, which deleted 2 scores.",
      "Admin entered bo's tie to proposal 1 (Same institute), which deleted 1 score.",
      "Admin removed bo's tie to proposal 1.",
      "bo entered their own tie to proposal 1 (Co-author).",
      "Admin took bo off the panel, which deleted 1 score.",
      "Admin locked the scores.",
      "Admin drew the lots.",
    ]
    expect cast.bo.send(Server.history.list(id)) fails e and e.kind is :not_found
  })
}

const gases = Content { title: "Gases", laboratory: "Kyoto" }

test "an edit's line says just what it changed" with scenarios {
  play(() => {
    (revised, line) = each(
      (gases, "entered proposal 1, “Gases”"),
      (
        Content { ..gases, title: "Ice" },
        "edited proposal 1, “Ice”, changing its title from “Gases” to “Ice”",
      ),
      (
        Content { ..gases, laboratory: "Bern" },
        "edited proposal 1, “Gases”, changing its laboratory from “Kyoto” to “Bern”",
      ),
      (
        Content { ..gases, summary: "We'd melt it." },
        "edited proposal 1, “Gases”, changing its summary",
      ),
      (
        Content { title: "Ice", laboratory: "Bern", summary: "We'd melt it." },
        "edited proposal 1, “Ice”, changing its title from “Gases” to “Ice” and its laboratory from “Kyoto” to “Bern” and its summary",
      ),
    )

    cast = open_round(1, 0)
    _ = cast.curator.send(Server.proposals.add(cast.id, gases))
    _ = cast.curator.send(Server.proposals.update(cast.id, 1, Edit.of(gases, revised)))
    expect cast.ann.send(Server.history.list(cast.id))[0].sentence == "Admin {line}."
  })
}

test "a score outlasts a change of laboratory, and is marked until it's saved again"
    with scenarios {
  play(() => {
    cast = open_round(1, 0)
    (id, ann, seven) = (cast.id, cast.ann, Assessment { score: 7 })
    _ = cast.curator.send(Server.proposals.add(id, gases))
    _ = ann.send(first_score(id, 1, 7))
    _ = cast.curator.send(Server.proposals.update(id, 1, Edit.of(gases, Content {
      ..gases,
      laboratory: "Bern",
    })))

    row = ann.send(Server.proposals.list(id))[0]
    expect row.own_score == 7 and row.scores.given == 1 and row.own_status is :outdated

    _ = ann.send(Server.scoring.give(id, 1, Seen.of(2), Edit.of(seven, seven)))
    expect ann.send(Server.proposals.one(id, 1)).own_status is :scored
  })
}
