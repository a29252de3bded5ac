// Giving second scores, and how they count. helpers.tests has the first scores of `split_round`.
import calls { Edit, Seen }
import test_tabs { css }
import server/scenarios { TestClient, kill, start }
import ./helpers {
  WithDi, content, lock_and_read, locking_call, narrowed_round, opening_call, second_score,
  split_round,
}
import ./main { play }
import ./panel
import ./people { invited }
import ./progress { Tally }
import ./proposals
import ./rounds
import ./scoring
import ./second_look
import ./state { Assessment }
import ./ties

// ## Giving one

fn as_text(tally: Tally?) -> Text { tally.map(it => "{it.given}/{it.wanted}") else "-" }

// How many second scores are in: for the round, for each proposal, and from each reviewer.
fn counts(viewer: TestClient, id: Str) -> Text {
  in_all = as_text(viewer.send(Server.rounds.one(id)).second_look?.scores)
  by_proposal = viewer.send(Server.proposals.list(id)).map(row => as_text(row.second_scores))
  by_reviewer = viewer.send(Server.panel.list(id)).map(row => as_text(row.second_scores))
  "{in_all}; {by_proposal.join(" ")}; {by_reviewer.join(" ")}"
}

fn own_second(viewer: TestClient, id: Str, number: Int) -> Assessment? {
  viewer.send(Server.second_look.dispute(id, number))?.own_second
}

test "a second score is seen by its author, and the others only count it" with scenarios {
  play(() => {
    WithDi { cast, di, .. } = split_round()
    (id, admin) = (cast.id, cast.curator)
    expect counts(admin, id) == "-; - - - -; - - -"
    admin.send(opening_call(cast))
    expect counts(admin, id) == "0/8; 0/3 - 0/3 0/2; 0/3 0/3 0/2"

    _ = di.send(second_score(di, id, 1, 8, "I misread it"))
    if each(false, true) {
      kill()
      start([])
    }

    expect own_second(di, id, 1) == Assessment { score: 8, note: "I misread it" }
    expect di.send(Server.proposals.list(id)).map(row => (row.own_score, row.own_second_score))
      == [(4, 8), (7, none), (6, none), (none, none)]
    for viewer in [cast.ann, admin] {
      expect counts(viewer, id) == "1/8; 1/3 - 0/3 0/2; 0/3 0/3 1/2"
      expect own_second(viewer, id, 1) is none
    }
  })
}

test "a second score lies from the lowest first score to the highest" with scenarios {
  play(() => {
    WithDi { cast, di, .. } = split_round()
    cast.curator.send(opening_call(cast))
    score = each(3, 4, 9, 10)
    reply = di.post_call(second_score(di, cast.id, 1, score))
    if score is 4 | 9 {
      expect reply.status() == 200 and own_second(di, cast.id, 1)?.score == score
    } else {
      expect reply.contains("from 4 to 9") and own_second(di, cast.id, 1) is none
    }
  })
}

test "only those who scored a disputed proposal give it a second score, during the second look"
    with scenarios {
  play(() => {
    WithDi { cast, di, .. } = split_round()
    (ed, ed_id) = invited("ed")
    (id, admin) = (cast.id, cast.curator)
    expect di.send(second_score(di, id, 1, 8)) fails e and e.kind is :forbidden
    admin.send(opening_call(cast))
    admin.send(Server.panel.seat(id, [ed_id]))
    for (sender, number, score) in [(cast.ann, 2, 7), (di, 4, 3), (ed, 1, 8), (admin, 1, 8)] {
      expect sender.send(second_score(sender, id, number, score)) fails e and e.kind is :forbidden
    }
  })
}

test "a second score can be changed or cleared until the lock, but not from an out-of-date screen"
    with scenarios {
  play(() => {
    WithDi { cast, di, .. } = split_round()
    (id, eight, seven) = (cast.id, Assessment { score: 8 }, Assessment { score: 7 })
    cast.curator.send(opening_call(cast))
    _ = di.send(second_score(di, id, 1, 7))
    _ = di.send(Server.second_look.give(id, 1, Seen.of(3), Edit.of(seven, eight)))
    expect di.send(second_score(di, id, 1, 5)) fails e and e.code == "changed_elsewhere"
    expect di.send(Server.second_look.clear(id, 1, Seen.of(seven))) fails e
      and e.code == "changed_elsewhere"

    is_locked = each(false, true)
    if is_locked { cast.curator.send(locking_call(cast)) }
    replies = [
      di.post_call(Server.second_look.give(id, 1, Seen.of(3), Edit.of(eight, seven))),
      di.post_call(Server.second_look.clear(id, 1, Seen.of(if is_locked { eight } else { seven }))),
    ]

    expect replies.all(reply => reply.status() == if is_locked { 403 } else { 200 })
    expect own_second(di, id, 1) == if is_locked { some(eight) } else { none }
  })
}

// ## Giving one on the page

test "a reviewer is led through the proposals that want their second score"
    with scenarios, test_tabs {
  play(() => {
    WithDi { cast, di, .. } = split_round()
    cast.curator.send(opening_call(cast))
    tab = di.open_tab("/")
    expect tab.texts(css(".badge")) == ["Second look: 2 for you"]
    tab.click("Ryugu")
    expect tab.texts(css(".own-status")).map(it => it.contains("To score again"))
      == [true, false, true, false]
    expect tab.is_visible("Not scored")

    tab.click("Score the next one")
    expect tab.texts(css(".first-scores .score")) == ["4", "9", "9"]
    expect tab.texts(css(".first-scores li p")) == ["Wasteful", "Bold", "Sound"]
    expect ["3", "4", "9", "10"].map(it => tab.is_disabled(it)) == [true, false, false, true]
    tab.click("Save second score")
    expect tab.is_visible("Choose a second score from 4 to 9.")
    tab.click("8")
    tab.type("Your note", "I misread it")
    tab.click("Save second score")

    expect tab.texts(css(".first-scores .score")) == ["5", "6", "7"]
    tab.click("7")
    tab.click("Save second score")
    expect tab.texts(css(".own-status")) == ["4, then 8", "7", "6, then 7", "Not scored"]
    expect tab.is_visible("You're up to date.")
  })
}

test "a reviewer changes a second score, clears it, and gives another" with scenarios, test_tabs {
  play(() => {
    WithDi { cast, di, .. } = narrowed_round()
    (address, reading) = ("/rounds/{cast.id}/proposals/1", Server.second_look.dispute(cast.id, 1))
    tab = di.open_tab(address)
    expect tab.is_checked("8") and tab.value("Your note") == "I misread it"
    tab.click("7")
    tab.click("Save second score")
    expect di.send(reading)?.own_second == Assessment { score: 7, note: "I misread it" }

    tab.visit(address)
    tab.click("Clear second score")
    expect di.send(reading)?.own_second is none
    expect not tab.is_checked("7") and not tab.is_visible("Clear second score")
    tab.click("6")
    tab.click("Save second score")
    expect di.send(reading)?.own_second == Assessment { score: 6 }
  })
}

test "those who can't give a second score are told why, and see nobody else's score"
    with scenarios, test_tabs {
  play(() => {
    WithDi { cast, di, .. } = narrowed_round()
    for (viewer, number, words) in [
      (cast.curator, 1, "1 of 3 second scores are in."),
      (di, 2, "This proposal isn't disputed, so your score of 7 stands."),
      (di, 4, "You have no first score on this proposal"),
    ] {
      tab = viewer.open_tab("/rounds/{cast.id}/proposals/{number}")
      expect tab.has_text(css("main"), words) and tab.count(css(".score, .scale")) == 0
    }
  })
}

test "a first score from a page that was opened before the second look is refused"
    with scenarios, test_tabs {
  play(() => {
    WithDi { cast, di, .. } = split_round()
    tab = di.open_tab("/rounds/{cast.id}/proposals/1")
    tab.click("8")
    tab.set_network(:late_request(2s))
    tab.click("Save score")
    cast.curator.send(opening_call(cast))
    expect test_tabs.becomes_true(
      5s,
      () => tab.has_text(css("body"), "no first score can be given"),
    )
    row = di.send(Server.proposals.list(cast.id))[0]
    expect row.own_score == 4 and row.own_second_score is none
  })
}

test "only a proposal with no score left wants a first one, and not one that was edited"
    with scenarios, test_tabs {
  play(() => {
    WithDi { cast, di, .. } = split_round()
    _ = cast.curator.send(
      Server.proposals.update(cast.id, 2, Edit.of(content("Clays"), content("Ice")))
    )
    for number in [1, 3] {
      cast.curator.send(Server.proposals.withdraw(cast.id, number, Seen.of(1)))
    }

    cast.curator.send(opening_call(cast))
    for scorer in [cast.ann, cast.bo] { scorer.send(Server.ties.declare(cast.id, 4, "Kin")) }

    tab = di.open_tab("/rounds/{cast.id}")
    expect tab.texts(css(".own-status .badge")) == ["Edited since", "To score"]
    tab.click("Score the next one")
    expect tab.has_text(css("form"), "It takes just one, which can't then be changed.")
    tab.click("3")
    tab.click("Save score")
    expect tab.is_visible("You're up to date.")
    tab.click("4. Water")
    expect tab.has_text(css("main"), "your score of 3 stands") and not tab.is_visible("Save score")
  })
}

// ## Which scores count at the lock

test "a second score counts in place of its reviewer's first" with scenarios {
  play(() => {
    cast = narrowed_round().cast
    expect lock_and_read(cast) == [
      "8-9 (was 4-9) accepted",
      "7-8 (was 7-8) accepted",
      "5-6 (was 5-7) declined",
      "2-3 (was 2-5) declined",
    ]

    signed = cast.curator.send(Server.scoring.unsealed(cast.id, 1)) else never
    expect signed.map(it => (it.name, it.score, it.second)) == [
      ("ann", 9, none),
      ("bo", 9, none),
      ("di", 4, Assessment { score: 8, note: "I misread it" }),
    ]
  })
}

test "the first score counts again once the second is cleared" with scenarios {
  play(() => {
    WithDi { cast, di, .. } = split_round()
    cast.curator.send(opening_call(cast))
    saved = di.send(second_score(di, cast.id, 1, 9)) else never
    di.send(Server.second_look.clear(cast.id, 1, Seen.of(saved)))
    expect lock_and_read(cast)
      == ["4-9", "7-8", "5-7", "2-5"].map(it => "{it} (was {it}) in_lottery")
  })
}

test "a round that had no second look has no first ranges" with scenarios {
  play(() => {
    expect lock_and_read(split_round().cast)
      == ["4-9", "7-8", "5-7", "2-5"].map(it => "{it} in_lottery")
  })
}

// ## What a locked round shows of them

test "a proposal's screen shows both scores by name, and its first range if that narrowed"
    with scenarios, test_tabs {
  play(() => {
    WithDi { cast, di, .. } = narrowed_round()
    di.send(Server.ties.declare(cast.id, 4, "Kin"))
    cast.curator.send(locking_call(cast))
    tab = cast.ann.open_tab("/rounds/{cast.id}/proposals/1")
    expect tab.texts(css(".reviewer")) == ["ann", "bo", "di"]
    expect tab.texts(css(".score")) == ["9", "9", "4, then 8"]
    expect tab.texts(css(".list p")) == ["Sound", "Bold", "Wasteful", "Second look: I misread it"]
    expect tab.is_visible("Its first range was 4 to 9. After the second look, it's 8 to 9.")

    tab.visit("/rounds/{cast.id}/proposals/2")
    expect not tab.has_text(css("main"), "first range")

    tied = di.open_tab("/rounds/{cast.id}/proposals/4")
    expect tied.has_text(css(".reasons"), "Its first range was 2 to 5")
      and tied.count(css(".score")) == 0
  })
}

test "the chart draws the first range of each proposal that narrowed" with scenarios, test_tabs {
  play(() => {
    cast = narrowed_round().cast
    cast.curator.send(locking_call(cast))
    tab = cast.ann.open_tab("/rounds/{cast.id}/decision")
    expect tab.texts(css(".bar b")).join(" ") == "8 9 7 8 5 6 2 3"
    expect tab.texts(css(".first-range"))
      == ["4 to 9", "5 to 7", "2 to 5"].map(it => "First range: {it}")
    ticks = tab.bounding_boxes(css(".accepted .axis .cell"))
    outlines = tab.bounding_boxes(css(".chart .outline"))
    expect outlines.size == 3
    for i, (low, high) in [(4, 9), (5, 7), (2, 5)] {
      (bar, first, last) = (outlines[i], ticks[low - 1], ticks[high - 1])
      expect (bar.x - first.x).abs() < 2.0 and (bar.x + bar.width - last.x - last.width).abs() < 2.0
    }
  })
}

test "the spreadsheet has the first ranges just if the round had a second look"
    with scenarios, test_tabs {
  play(() => {
    kind = each("narrowed", "opened", "plain")
    cast = if kind == "narrowed" { narrowed_round().cast } else { split_round().cast }
    if kind == "opened" { cast.curator.send(opening_call(cast)) }
    cast.curator.send(locking_call(cast))
    tab = cast.ann.open_tab("/rounds/{cast.id}/decision")
    expect (tab.count(css(".outline")) > 0) == (kind == "narrowed")
    expect tab.has_text(css("main"), "Second look") == (kind != "plain")

    tab.click("Download as a spreadsheet")
    header = "Number,Proposal,Laboratory,Lowest,Highest,Could finish,Outcome,Lot"
    sheet = tab.downloads()[0].text()
    expect sheet.lines()[..2].join("; ") == match kind {
      "narrowed" =>
        "{header},First lowest,First highest; 1,Salts,Salts Lab,8,9,1st to 2nd,Accepted,,4,9"
      "opened" =>
        "{header},First lowest,First highest; 2,Clays,Clays Lab,7,8,1st to 3rd,In the lottery,,7,8"
      else => "{header}; 2,Clays,Clays Lab,7,8,1st to 3rd,In the lottery,"
    }
  })
}
