import calls { Edit }
import tasks
import test_tabs { css }
import server/scenarios
import ./decision
import ./helpers { content, first_score, locking_call, open_round, score_all }
import ./main { play }
import ./panel
import ./proposals
import ./rounds { Details }
import ./scoring
import ./state { Assessment }
import ./ties

test "the curator sees what's missing, and can lock once every proposal has a score"
    with scenarios, test_tabs {
  play(() => {
    cast = open_round(2, 3)
    score_all(cast.ann, cast.id, [8, 4])
    score_all(cast.bo, cast.id, [7])
    tab = cast.curator.open_tab("/rounds/{cast.id}/decision")
    expect tab.texts(css(".checklist li")) == [
      "Each proposal needs a score, and these have none: 3.",
      "These have just one score, so their ranges will look surer than they are: 2.",
      "The panel has given 3 of its 6 scores.",
    ]
    expect tab.is_disabled("Lock the scores")
    expect cast.curator.send(locking_call(cast)) fails e and e.message.contains("Proposal 3 has no")

    _ = cast.bo.send(first_score(cast.id, 3, 2))
    expect test_tabs.becomes_true(15s, () => tab.is_enabled("Lock the scores"))
    tab.click("Lock the scores")
    expect tab.has_text(
      css("dialog"),
      "3 proposals will compete for 2 grains, with 4 of 6 scores in.",
    )
    tab.click("Lock for good")
    expect cast.ann.send(Server.rounds.one(cast.id)).stage is not :scoring
  })
}

test "a round with no proposals can't be locked" with scenarios {
  play(() => {
    cast = open_round(1, 0)
    expect cast.curator.send(locking_call(cast)) fails e and e.message.contains("no proposals")
  })
}

test "a reviewer can't lock" with scenarios, test_tabs {
  play(() => {
    cast = open_round(1, 1)
    score_all(cast.ann, cast.id, [8])
    expect not cast.ann.open_tab("/rounds/{cast.id}/decision").is_visible("Lock the scores")
    expect cast.ann.send(locking_call(cast)) fails e and e.kind is :forbidden
  })
}

test "nothing is locked if a score has gone since the curator was asked" with scenarios, test_tabs {
  play(() => {
    cast = open_round(1, 1)
    for reviewer in [cast.ann, cast.bo] { score_all(reviewer, cast.id, [8]) }
    tab = cast.curator.open_tab("/rounds/{cast.id}/decision")
    tab.click("Lock the scores")
    cast.bo.send(Server.ties.declare(cast.id, 1, "Co-author"))
    test_tabs.wait(15s)
    tab.click("Lock for good")
    expect tab.has_text(css("body"), "The round has just changed, so nothing was locked.")
    expect cast.ann.send(Server.rounds.one(cast.id)).stage is :scoring
  })
}

test "after the lock, every change is refused" with scenarios {
  play(() => {
    cast = open_round(1, 2)
    (id, curator, bo) = (cast.id, cast.curator, cast.bo)
    score_all(cast.ann, id, [8, 8])
    bo.send(Server.ties.declare(id, 2, "Co-author"))
    curator.send(locking_call(cast))

    details = curator.send(Server.rounds.one(id)).details
    replies = [
      bo.post_call(first_score(id, 1, 10)),
      bo.post_call(Server.ties.declare(id, 1, "Co-author")),
      bo.post_call(Server.ties.remove(id, 2, cast.bo_id, Seen.of("Co-author"))),
      curator.post_call(Server.ties.record(id, 1, cast.ann_id, "Co-author")),
      curator.post_call(Server.rounds.update(id, Edit.of(details, Details {
        ..details,
        grains: 2,
      }))),
      curator.post_call(Server.rounds.delete(id, Seen.of(details))),
      curator.post_call(Server.proposals.add(id, content("Gases"))),
      curator.post_call(Server.proposals.update(id, 1, Edit.of(content("Salts"), content("Ice")))),
      curator.post_call(Server.proposals.withdraw(id, 1, Seen.of(1))),
      curator.post_call(Server.panel.seat(id, [cast.ann_id])),
      curator.post_call(Server.panel.unseat(id, cast.ann_id, Seen.of(2))),
      curator.post_call(locking_call(cast)),
    ]

    expect replies.all(reply => reply.status() == 403 and reply.contains("have been locked"))
  })
}

test "if a changed score and the lock arrive together, the range has it just if it was saved"
    with scenarios {
  set_time_limit(2m)
  play(() => {
    cast = open_round(1, 1)
    score_all(cast.ann, cast.id, [8])
    change = Edit<Assessment?>.of(Assessment { score: 8 }, Assessment { score: 3 })
    locking = locking_call(cast)
    simulate(only: [], () => {
      replies = tasks.map_index(2, i => match i {
        0 => cast.ann.post_call(Server.scoring.give(cast.id, 1, Seen.of(1), change))
        else => cast.curator.post_call(locking)
      })

      expect replies[0].status() is 200 | 403 and replies[1].status() == 200
      score = if replies[0].status() == 200 { 3 } else { 8 }
      entries = cast.bo.send(Server.decision.one(cast.id))?.contest.entries else never
      expect entries.map(entry => (Int(entry.low), Int(entry.high))) == [(score, score)]
    })
  })
}

test "a reviewer whose score arrives after the lock is told so" with scenarios, test_tabs {
  play(() => {
    cast = open_round(1, 1)
    score_all(cast.ann, cast.id, [8])
    tab = cast.bo.open_tab("/rounds/{cast.id}/proposals/1")
    tab.click("3")
    tab.set_network(:late_request(2s))
    tab.click("Save score")
    cast.curator.send(locking_call(cast))
    expect test_tabs.becomes_true(
      5s,
      () => tab.has_text(css("body"), "The scores have been locked"),
    )
    expect cast.bo.send(Server.proposals.one(cast.id, 1)).own_first is none
  })
}
