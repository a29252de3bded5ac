// Opening a second look, and what it fixes. helpers.tests has the scores of `split_round`.
// disputes.tests, second_scores.tests and deleting.tests go on from here.
import calls { Edit, Seen }
import tasks
import test_tabs { css }
import server/scenarios
import ./helpers {
  WithDi, content, first_score, locking_call, narrowed_round, open_round, opening_call, split_round,
}
import ./main { play }
import ./panel
import ./people { invited }
import ./proposals
import ./rounds { Details }
import ./scoring
import ./state { Assessment }
import ./ties

test "only a curator who runs the round opens a second look, once every proposal has a score"
    with scenarios {
  play(() => {
    cast = split_round().cast
    (cy, cy_id) = invited("cy", :curator)
    (id, admin) = (cast.id, cast.curator)
    admin.send(Server.panel.seat(id, [cy_id]))
    cy.send(Server.ties.declare(id, 2, "Co-author"))
    admin.send(Server.panel.unseat(id, cy_id, Seen.of(0)))
    expect cast.ann.send(opening_call(cast)) fails e and e.kind is :forbidden
    expect cy.send(opening_call(cast)) fails e and e.message.contains("You have a tie")

    _ = admin.send(Server.proposals.add(id, content("Metal")))
    expect admin.send(opening_call(cast)) fails e and e.message.contains("Proposal 5 has no score")
    expect admin.send(Server.rounds.one(id)).stage is :scoring

    admin.send(Server.proposals.withdraw(id, 5, Seen.of(1)))
    admin.send(opening_call(cast))
    expect cast.ann.send(Server.rounds.one(id)).stage is :second_look
  })
}

test "a second look isn't opened in a round that's locked, or has no proposals" with scenarios {
  play(() => {
    is_locked = each(false, true)
    cast = if is_locked { split_round().cast } else { open_round(1, 0) }
    if is_locked { cast.curator.send(locking_call(cast)) }
    expect cast.curator.send(opening_call(cast)) fails e
      and e.message.contains(if is_locked { "have been locked" } else { "no proposals" })
  })
}

test "a second look is stopped by a score that has gone since the curator was asked, but not a new one"
    with scenarios {
  play(() => {
    WithDi { cast, di, .. } = split_round()
    opening = opening_call(cast)
    if each(false, true) {
      _ = di.send(first_score(cast.id, 4, 3))
      expect cast.curator.send(opening) succeeds
    } else {
      cast.ann.send(Server.ties.declare(cast.id, 1, "Co-author"))
      cast.ann.send(Server.ties.remove(cast.id, 1, cast.ann_id, Seen.of("Co-author")))
      expect cast.curator.send(opening) fails e and e.message.contains("More scores are missing")
    }
  })
}

test "when two open a second look as a score arrives, one succeeds, and the score is first or refused"
    with scenarios {
  set_time_limit(2m)
  play(() => {
    WithDi { cast, di, .. } = split_round()
    (cy, _) = invited("cy", :curator)
    (curators, names, opening) = ([cast.curator, cy], ["Admin", "cy"], opening_call(cast))
    lines_before = di.send(Server.history.list(cast.id)).size
    simulate(only: [], () => {
      replies = tasks.map_index(3, i => match i {
        2 => di.post_call(first_score(cast.id, 4, 3))
        else => curators[i].post_call(opening)
      })

      first = if replies[0].status() == 200 { 0 } else { 1 }
      expect replies[first].status() == 200
        and replies[1 - first].contains("{names[first]} has already opened the second look.")
      lines = di.send(Server.history.list(cast.id)).map(event => event.sentence)
      expect lines.size == lines_before + 1 and lines[0] == "{names[first]} opened the second look."

      expect replies[2].status() is 200 | 403
      expect di.send(Server.proposals.one(cast.id, 4)).own_first
        == if replies[2].status() == 200 { some(Assessment { score: 3 }) } else { none }
    })
  })
}

test "in a second look, first scores and proposals are fixed, and the rest can still change"
    with scenarios {
  play(() => {
    WithDi { cast, di, .. } = split_round()
    (ed, ed_id) = invited("ed")
    (id, admin) = (cast.id, cast.curator)
    own = di.send(Server.proposals.one(id, 1)).own_first
    admin.send(opening_call(cast))
    admin.send(Server.panel.seat(id, [ed_id]))

    edits: List<Assessment?> = [Assessment { score: 8 }, Assessment { score: 4, note: "New" }, none]
    replies = edits.map(
      it => di.post_call(Server.scoring.give(id, 1, Seen.of(1), Edit.of(own, it)))
    )
      + [
        di.post_call(first_score(id, 4, 3)),
        ed.post_call(first_score(id, 1, 5)),
        admin.post_call(Server.proposals.add(id, content("Metal"))),
        admin.post_call(Server.proposals.update(id, 1, Edit.of(content("Salts"), content("Ice")))),
      ]
    expect replies.all(reply => reply.status() == 403 and reply.contains("The second look is open"))
    expect di.send(Server.proposals.one(id, 1)).own_first == own

    details = admin.send(Server.rounds.one(id)).details
    more_grains = Details { ..details, grains: 3 }
    _ = admin.send(Server.rounds.update(id, Edit.of(details, more_grains)))
    admin.send(Server.ties.record(id, 1, ed_id, "Co-author"))
    for number in 1..=4 {
      admin.send(Server.proposals.withdraw(id, number, Seen.of(1)))
    }

    admin.send(Server.rounds.delete(id, Seen.of(more_grains)))
  })
}

test "a proposal with no score left takes just one, even if two arrive together" with scenarios {
  set_time_limit(2m)
  play(() => {
    WithDi { cast, di, .. } = split_round()
    (ed, ed_id) = invited("ed")
    cast.curator.send(opening_call(cast))
    cast.curator.send(Server.panel.seat(cast.id, [ed_id]))
    for scorer in [cast.ann, cast.bo] { scorer.send(Server.ties.declare(cast.id, 4, "Co-author")) }
    reviewers = [di, ed]
    simulate(only: [], () => {
      replies = tasks.map_index(2, i => reviewers[i].post_call(first_score(cast.id, 4, 3)))
      expect replies.map(reply => Int(reply.status())).sorted() == [200, 403]
      expect cast.curator.send(Server.proposals.list(cast.id))[3].scores.given == 1
    })
  })
}

// ## On the page

test "a curator is told what's missing, and opens a second look, and the panel sees that"
    with scenarios, test_tabs {
  play(() => {
    cast = split_round().cast
    address = "/rounds/{cast.id}/decision"
    (office, desk) = (cast.curator.open_tab(address), cast.ann.open_tab(address))
    expect not desk.is_visible("Open a second look") and desk.count(css(".steps li")) == 3
    office.click("Open a second look")
    expect office.has_text(css("dialog"), "1 score is missing.")
    office.set_network(each(:ok, :lost_reply(1)))
    office.click("Open for good")
    test_tabs.wait(45s)

    for tab in [office, desk] {
      expect tab.has_text(css("[aria-current=step]"), "Second look")
      expect tab.has_text(css(".second-look-notice"), "3 proposals are disputed")
      expect not tab.is_visible("Open a second look") and not tab.has_text(css("body"), "already")
    }
  })
}

test "until a second look is opened, the Decision screen says what it would show, and what it's for"
    with scenarios, test_tabs {
  play(() => {
    cast = split_round().cast
    tab = each(cast.curator, cast.ann).open_tab("/rounds/{cast.id}/decision")
    expect tab.has_text(css(".sealed"), "Nobody sees anyone else's score")
    expect tab.texts(css(".second-look-offer")) == [
      "In a second look, those who scored a disputed proposal would see its scores and notes, without names, and could narrow its range.",
    ]

    cast.curator.send(opening_call(cast))
    expect test_tabs.becomes_true(15s, () => tab.count(css(".second-look-offer")) == 0)
  })
}

test "a second look isn't offered until every proposal has a score" with scenarios, test_tabs {
  play(() => {
    cast = open_round(1, each(0, 1))
    expect cast.curator.open_tab("/rounds/{cast.id}/decision").is_disabled("Open a second look")
  })
}

test "a second look's notice says when nothing is disputed" with scenarios, test_tabs {
  play(() => {
    WithDi { cast, di, .. } = split_round()
    for number in [1, 3, 4] {
      cast.curator.send(Server.proposals.withdraw(cast.id, number, Seen.of(1)))
    }

    cast.curator.send(opening_call(cast))
    expect di.open_tab("/rounds/{cast.id}").has_text(css("main"), "Nothing is disputed")
  })
}

test "the curator is told how many second scores are missing, and locks" with scenarios, test_tabs {
  play(() => {
    cast = narrowed_round().cast
    tab = cast.curator.open_tab("/rounds/{cast.id}/decision")
    expect tab.texts(css(".checklist li"))
      == ["Every proposal has a score.", "The panel has given 3 of its 8 second scores."]
    tab.click("Lock the scores")
    expect tab.has_text(css("dialog"), "with 11 of 12 scores in. 5 second scores are missing.")
    tab.click("Lock for good")
    expect tab.is_visible("2 clear winners, and no need for a lottery.")
    expect tab.count(css(".steps .done")) == 4 and tab.count(css(".second-look-notice")) == 0
  })
}

test "a second look offers its curator all but entering and editing, and warns of what's deleted"
    with scenarios, test_tabs {
  play(() => {
    cast = narrowed_round().cast
    tab = cast.curator.open_tab("/")
    expect tab.texts(css(".badge")) == ["Second look"]
    tab.click("Ryugu")
    expect tab.is_visible("Round settings") and not tab.is_visible("Enter proposals")
    tab.click("1. Salts")
    expect tab.is_visible("Withdraw proposal") and not tab.is_visible("Edit proposal")
    tab.click("Record a tie")
    expect tab.has_text(css("dialog"), "everyone's second scores on it are deleted too")
    tab.click("Cancel")

    tab.click("Panel")
    tab.click("Remove bo (bo@example.com)")
    expect tab.has_text(css("dialog"), "So are everyone's second scores on the proposals that")
    tab.click("Take off")
    expect cast.ann.send(Server.panel.list(cast.id)).map(it => it.name) == ["ann", "di"]
  })
}

test "everyone sees what's disputed, and how many second scores are in" with scenarios, test_tabs {
  play(() => {
    cast = narrowed_round().cast
    tab = each(cast.curator, cast.ann).open_tab("/")
    expect tab.texts(css(".tally-count")) == ["3 of 8"]
    tab.click("Ryugu")
    expect tab.texts(css(".stats dd")) == ["2", "4", "3", "11 of 12", "3 of 8"]
    expect tab.texts(css(".second-scores .tally-count")) == ["1 of 3", "1 of 3", "1 of 2"]
    expect tab.texts(css(".two-lines")).map(it => it.contains("Disputed"))
      == [true, false, true, true]
    tab.click("Panel")
    expect tab.texts(css(".list small"))
      == ["Second scores: 0 of 3", "Second scores: 2 of 3", "Second scores: 1 of 2"]
  })
}
