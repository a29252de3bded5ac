// The decision and the draw. helpers.tests works out by hand what `close_round` should give.
import codec
import sha256
import tasks
import test_tabs { BrowserTab, css }
import server/scenarios { anonymous, kill, start }
import ./account { joined }
import ./decision
import ./helpers {
  Cast, close_round, content, decision_of, locking_call, open_round, score_all, started,
}
import ./main { play }
import ./panel
import ./people { invited }
import ./proposals
import ./rounds

fn numbers_with(decision: Decision, outcome: Outcome) -> List<Int> {
  decision.placings.filter(it => it.outcome == outcome).map(it => it.entry.number)
}

test "the lock sorts the proposals, and the draw fills the grains that are left" with scenarios {
  play(() => {
    cast = close_round()
    before = decision_of(cast.ann, cast.id)
    expect numbers_with(before, :accepted) == [3] and numbers_with(before, :declined) == [1]
    expect numbers_with(before, :in_lottery) == [5, 2, 6, 4] and before.drawn is none

    cast.curator.send(Server.decision.draw(cast.id))
    after = decision_of(cast.ann, cast.id)
    seed = after.drawn?.seed else never
    by_ticket = [2, 4, 5, 6].sorted_by(number => lottery.ticket(seed, number))
    expect numbers_with(after, :won) == by_ticket[..2]
      and numbers_with(after, :lost) == by_ticket[2..]
    expect numbers_with(after, :accepted) == [3] and numbers_with(after, :declined) == [1]
    expect after.placings.map(it => it.lot?.place) == [none, 1, 2, 3, 4, none]
  })
}

test "when curators press the button together, just one draws" with scenarios {
  set_time_limit(2m)
  play(() => {
    cast = close_round()
    (curators, names) =
      ([cast.curator, invited("cy", :curator).0, invited("di", :curator).0], ["Admin", "cy", "di"])
    simulate(only: [], () => {
      replies = tasks.map_index(3, i => curators[i].post_call(Server.decision.draw(cast.id)))
      expect replies.count(reply => reply.status() == 200) == 1
      first = names[replies.find_where(reply => reply.status() == 200) else never]
      expect replies.count(reply => reply.contains("{first} has already drawn the lots")) == 2
      expect decision_of(cast.ann, cast.id).drawn?.signature.name == first
    })
  })
}

test "a draw outlasts a restart, and can't be done again" with scenarios {
  play(() => {
    cast = close_round()
    cast.curator.send(Server.decision.draw(cast.id))
    drawn = decision_of(cast.ann, cast.id)
    kill()
    start([])
    expect cast.curator.send(Server.decision.draw(cast.id)) fails e and e.kind is :invalid
    expect decision_of(cast.ann, cast.id) == drawn
  })
}

test "a draw that anyone has seen stands, even if the server crashes or its disk fails"
    with scenarios {
  set_time_limit(5m)
  play(() => {
    cast = close_round()
    same_call = cast.curator.with_header("idempotency-key", "the-draw")
    var seen: Text? = none
    simulate(() => {
      _ = same_call.post_call(Server.decision.draw(cast.id))
      seen = (cast.ann.send(Server.decision.one(cast.id)) catch _ { none })?.drawn?.seed
    })

    same_call.send(Server.decision.draw(cast.id))
    decision = decision_of(cast.ann, cast.id)
    expect seen is none or seen == decision.drawn?.seed
    expect decision.placings.count(it => it.outcome.gets_grain) == 3
  })
}

test "two rounds with the same scores are drawn from different seeds" with scenarios {
  play(() => {
    cast = open_round(1, 2)
    twin = Cast { ..cast, id: started(cast.curator, 1) }
    cast.curator.send(Server.panel.seat(twin.id, [cast.ann_id]))
    for _ in 0..2 {
      _ = cast.curator.send(Server.proposals.add(twin.id, content("Salts")))
    }

    seeds = [cast, twin].map(round => {
      score_all(round.ann, round.id, [5, 5])
      round.curator.send(locking_call(round))
      round.curator.send(Server.decision.draw(round.id))
      decision_of(round.ann, round.id).drawn?.seed else never
    })

    expect seeds[0] != seeds[1] and seeds[0].size == 32
  })
}

test "there's no draw before the lock, or if the scores settle everything" with scenarios {
  play(() => {
    cast = open_round(1, 2)
    drawing = Server.decision.draw(cast.id)
    score_all(cast.ann, cast.id, [8, 7])
    expect cast.curator.send(Server.decision.one(cast.id)) is none
    expect cast.curator.send(drawing) fails e and e.message == "Lock the scores before you draw."

    cast.curator.send(locking_call(cast))
    expect cast.curator.send(drawing) fails e and e.message.contains("no lots to draw")
    expect cast.ann.send(Server.rounds.one(cast.id)).stage is :decided
  })
}

test "only a curator draws" with scenarios {
  play(() => {
    cast = close_round()
    drawing = Server.decision.draw(cast.id)
    expect cast.ann.send(drawing) fails e and e.kind is :forbidden
    expect joined("mal").send(drawing) fails e and e.kind is :not_found
    expect anonymous().send(drawing) fails e and e.kind is :signed_out
    expect cast.ann.send(Server.rounds.one(cast.id)).stage is :awaiting_draw
  })
}

// ## On the Decision screen

fn rows(tab: BrowserTab, group: Str, part: Str) -> List<Text> {
  tab.texts(css(".{group} li .{part}"))
}

test "the panel sees each proposal's range, possible places and verdict" with scenarios, test_tabs {
  play(() => {
    cast = close_round()
    tab = cast.bo.open_tab("/rounds/{cast.id}/decision")
    expect tab.texts(css(".summary h2")) == ["1 clear winner. 4 proposals draw lots for 2 grains."]
    expect tab.texts(css(".tray li")) == ["#3", "?", "?"]
    expect rows(tab, "accepted", "title") == ["3. Gases"]
      and rows(tab, "declined", "title") == ["1. Salts"]
    expect rows(tab, "lottery", "title") == ["5. Metal", "2. Clays", "6. Sugar", "4. Water"]
    expect rows(tab, "lottery", "badge") == List.filled(4, Text("In the lottery"))
    expect tab.texts(css(".bar b")).join(" ") == "9 10 6 9 6 7 6 4 7 1 3"
    expect tab.texts(css(".places"))
      == ["1st to 2nd", "1st to 5th", "2nd to 5th", "2nd to 5th", "2nd to 5th", "6th"]
    expect tab.texts(css(".accepted .axis .close")) == ["6", "7"]
    expect tab.has_text(
      css(".key"),
      "At a score of 6 to 7, the last grain could come down to equal scores.",
    )
    expect tab.is_visible("Waiting for a curator to draw") and not tab.is_visible("Draw the lots")
  })
}

test "each bar covers just the scores in its range" with scenarios, test_tabs {
  play(() => {
    cast = close_round()
    tab = cast.bo.open_tab("/rounds/{cast.id}/decision")
    ticks = tab.bounding_boxes(css(".accepted .axis .cell"))
    bars = tab.bounding_boxes(css(".bar"))
    for i, (low, high) in [(9, 10), (6, 9), (6, 7), (6, 6), (4, 7), (1, 3)] {
      (bar, first, last) = (bars[i], ticks[low - 1], ticks[high - 1])
      expect (bar.x - first.x).abs() < 2.0 and (bar.x + bar.width - last.x - last.width).abs() < 2.0
    }
  })
}

test "the curator draws once, whatever the network does, and the panel sees it happen"
    with scenarios, test_tabs {
  play(() => {
    cast = close_round()
    address = "/rounds/{cast.id}/decision"
    (office, desk) = (cast.curator.open_tab(address), cast.ann.open_tab(address))
    office.click("Draw the lots")
    expect office.has_text(css("dialog"), "4 proposals have an equal chance at 2 grains.")
    office.set_network(each(:ok, :lost_reply(1), :repeat(5s)))
    office.click("Draw now")
    test_tabs.wait(45s)

    won = decision_of(cast.ann, cast.id).placings.filter(it => it.outcome is :won)
    for tab in [office, desk] {
      expect tab.texts(css(".tray li"))
        == ["#3", "#{won[0].entry.number}", "#{won[1].entry.number}"]
      expect rows(tab, "lottery", "badge")
        == ["Won by lot", "Won by lot", "Lost by lot", "Lost by lot"]
      expect rows(tab, "lottery", "title")[..2] == won.map(it => "{it.entry.number}. {it.title}")
      expect not tab.is_visible("Draw the lots") and not tab.has_text(css("body"), "already")
    }
  })
}

test "of two curators who both press, the second is told who drew" with scenarios, test_tabs {
  play(() => {
    cast = close_round()
    address = "/rounds/{cast.id}/decision"
    (first, second) = (cast.curator.open_tab(address), invited("cy", :curator).0.open_tab(address))
    for tab in [first, second] { tab.click("Draw the lots") }
    second.set_network(:late_request(2s))
    for tab in [second, first] { tab.click("Draw now") }
    test_tabs.wait(15s)
    expect second.has_text(css("body"), "Admin has already drawn the lots, and that draw stands.")
    expect second.texts(css(".tray li")) == first.texts(css(".tray li"))
    expect second.count(css(".tray .drawn")) == 2
  })
}

test "a round with no close call, or no clear winner, says so" with scenarios, test_tabs {
  play(() => {
    (grains, second_score, headline, tray) = each(
      (1, 7, "1 clear winner, and no need for a lottery.", "#1"),
      (1, 8, "No clear winner. 2 proposals draw lots for 1 grain.", "?"),
      (3, 7, "Every proposal is accepted, with 1 grain to spare.", "#1 #2 Spare"),
    )

    cast = open_round(grains, 2)
    score_all(cast.ann, cast.id, [8, second_score])
    cast.curator.send(locking_call(cast))
    tab = cast.curator.open_tab("/rounds/{cast.id}/decision")
    expect tab.is_visible(headline) and tab.texts(css(".tray li")).join(" ") == tray
    expect tab.is_visible("Draw the lots") == (tray == "?")
  })
}

test "the tray draws up to 24 grains, and none if there are more" with scenarios, test_tabs {
  play(() => {
    (grains, spare) = each((24, 22), (25, 23))
    cast = open_round(grains, 2)
    score_all(cast.ann, cast.id, [1, 7])
    cast.curator.send(locking_call(cast))
    tab = cast.curator.open_tab("/rounds/{cast.id}/decision")
    expect tab.is_visible("Every proposal is accepted, with {spare} grains to spare.")
    expect tab.texts(css(".tray li")).join(" ")
      == if grains == 24 { "#2 #1" + " Spare".repeat(22) } else { "" }
  })
}

test "the command on the screen gives each ticket, and the lowest won" with scenarios, test_tabs {
  play(() => {
    cast = close_round()
    cast.curator.send(Server.decision.draw(cast.id))
    tab = cast.ann.open_tab("/rounds/{cast.id}/decision")
    hashed = tab.texts(css(".command"))[0].split(' ').list()[1].replace("N", "")
    lots =
      [2, 4, 5, 6].map(number => (codec.hex(sha256.sha256("{hashed}{number}")), number)).sorted()
    expect tab.texts(css("td.ticket")) == lots.map(lot => "{lot.0[..12]}…")
    expect tab.texts(css(".tray .drawn")) == ["#{lots[0].1}", "#{lots[1].1}"]
  })
}

test "the spreadsheet has a row for each proposal" with scenarios, test_tabs {
  play(() => {
    cast = close_round()
    tab = cast.ann.open_tab("/rounds/{cast.id}/decision")
    tab.click("Download as a spreadsheet")
    sheet = tab.downloads()[0].text()
    expect sheet.lines()[1..].join("; ")
      == [
        "3,Gases,Gases Lab,9,10,1st to 2nd,Accepted,",
        "5,Metal,Metal Lab,6,9,1st to 5th,In the lottery,",
        "2,Clays,Clays Lab,6,7,2nd to 5th,In the lottery,",
        "6,Sugar,Sugar Lab,6,6,2nd to 5th,In the lottery,",
        "4,Water,Water Lab,4,7,2nd to 5th,In the lottery,",
        "1,Salts,Salts Lab,1,3,6th,Declined,",
      ].join("; ")
  })
}

test "the list of rounds and the round's heading follow its stage" with scenarios, test_tabs {
  play(() => {
    cast = close_round()
    tab = cast.ann.open_tab("/")
    expect tab.is_visible("3 grains for 6 proposals") and tab.is_visible("Awaiting the draw")
    tab.click("Ryugu")
    expect tab.has_text(css("[aria-current=step]"), "Locked") and tab.count(css(".chart")) == 1

    cast.curator.send(Server.decision.draw(cast.id))
    tab.reload()
    expect tab.has_text(css("[aria-current=step]"), "Decided")
    tab.click("Rounds")
    expect tab.texts(css(".badge")) == ["Decided"]
  })
}
