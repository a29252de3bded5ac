// The Decision screen. helpers.tests works out by hand what `close_round` should show.
import codec
import sha256
import test_tabs { BrowserTab, css }
import server/scenarios
import ./decision
import ./helpers { close_round, decision_of, locking_call, open_round, score_all }
import ./main { play }
import ./people { invited }

fn rows(tab: BrowserTab, group: Str, part: Str) -> List<Text> {
  tab.texts(css(".{group} li .{part}"))
}

test "the panel sees each proposal's range, possible places and verdict" with scenarios, test_tabs {
  play(() => {
    cast = close_round()
    tab = cast.bo.open_tab("/rounds/{cast.id}/decision")
    expect tab.texts(css(".summary h2")) == ["1 clear winner. 4 proposals draw lots for 2 grains."]
    expect tab.texts(css(".tray li")) == ["#3", "?", "?"]
    expect rows(tab, "accepted", "title") == ["3. Gases"]
      and rows(tab, "declined", "title") == ["1. Salts"]
    expect rows(tab, "lottery", "title") == ["5. Metal", "2. Clays", "6. Sugar", "4. Water"]
    expect rows(tab, "lottery", "badge") == List.filled(4, Text("In the lottery"))
    expect tab.texts(css(".bar b")).join(" ") == "9 10 6 9 6 7 6 4 7 1 3"
    expect tab.texts(css(".places"))
      == ["1st to 2nd", "1st to 5th", "2nd to 5th", "2nd to 5th", "2nd to 5th", "6th"]
    expect tab.texts(css(".accepted .axis .close")) == ["6", "7"]
    expect tab.has_text(
      css(".key"),
      "At a score of 6 to 7, the last grain could come down to equal scores.",
    )
    expect tab.is_visible("Waiting for a curator to draw") and not tab.is_visible("Draw the lots")
  })
}

test "each bar covers just the scores in its range" with scenarios, test_tabs {
  play(() => {
    cast = close_round()
    tab = cast.bo.open_tab("/rounds/{cast.id}/decision")
    ticks = tab.bounding_boxes(css(".accepted .axis .cell"))
    bars = tab.bounding_boxes(css(".bar"))
    for i, (low, high) in [(9, 10), (6, 9), (6, 7), (6, 6), (4, 7), (1, 3)] {
      (bar, first, last) = (bars[i], ticks[low - 1], ticks[high - 1])
      expect (bar.x - first.x).abs() < 2.0 and (bar.x + bar.width - last.x - last.width).abs() < 2.0
    }
  })
}

test "the curator draws once, whatever the network does, and the panel sees it happen"
    with scenarios, test_tabs {
  play(() => {
    cast = close_round()
    address = "/rounds/{cast.id}/decision"
    (office, desk) = (cast.curator.open_tab(address), cast.ann.open_tab(address))
    office.click("Draw the lots")
    expect office.has_text(css("dialog"), "4 proposals have an equal chance at 2 grains.")
    office.set_network(each(:ok, :lost_reply(1), :repeat(5s)))
    office.click("Draw now")
    test_tabs.wait(45s)

    won = decision_of(cast.ann, cast.id).placings.filter(it => it.outcome is :won)
    for tab in [office, desk] {
      expect tab.texts(css(".tray li"))
        == ["#3", "#{won[0].entry.number}", "#{won[1].entry.number}"]
      expect rows(tab, "lottery", "badge")
        == ["Won by lot", "Won by lot", "Lost by lot", "Lost by lot"]
      expect rows(tab, "lottery", "title")[..2] == won.map(it => "{it.entry.number}. {it.title}")
      expect not tab.is_visible("Draw the lots") and not tab.has_text(css("body"), "already")
    }
  })
}

test "of two curators who both press, the second is told who drew" with scenarios, test_tabs {
  play(() => {
    cast = close_round()
    address = "/rounds/{cast.id}/decision"
    (first, second) = (cast.curator.open_tab(address), invited("cy", :curator).0.open_tab(address))
    for tab in [first, second] { tab.click("Draw the lots") }
    second.set_network(:late_request(2s))
    for tab in [second, first] { tab.click("Draw now") }
    test_tabs.wait(15s)
    expect second.has_text(css("body"), "Admin has already drawn the lots, and that draw stands.")
    expect second.texts(css(".tray li")) == first.texts(css(".tray li"))
    expect second.count(css(".tray .drawn")) == 2
  })
}

test "a round with no close call, or no clear winner, says so" with scenarios, test_tabs {
  play(() => {
    (grains, second_score, headline, tray) = each(
      (1, 7, "1 clear winner, and no need for a lottery.", "#1"),
      (1, 8, "No clear winner. 2 proposals draw lots for 1 grain.", "?"),
      (3, 7, "Every proposal is accepted, with 1 grain to spare.", "#1 #2 Spare"),
    )

    cast = open_round(grains, 2)
    score_all(cast.ann, cast.id, [8, second_score])
    cast.curator.send(locking_call(cast))
    tab = cast.curator.open_tab("/rounds/{cast.id}/decision")
    expect tab.is_visible(headline) and tab.texts(css(".tray li")).join(" ") == tray
    expect tab.is_visible("Draw the lots") == (tray == "?")
  })
}

test "the command on the screen gives each ticket, and the lowest won" with scenarios, test_tabs {
  play(() => {
    cast = close_round()
    cast.curator.send(Server.decision.draw(cast.id))
    tab = cast.ann.open_tab("/rounds/{cast.id}/decision")
    hashed = tab.texts(css(".command"))[0].split(' ').list()[1].replace("N", "")
    lots =
      [2, 4, 5, 6].map(number => (codec.hex(sha256.sha256("{hashed}{number}")), number)).sorted()
    expect tab.texts(css("td.ticket")) == lots.map(lot => "{lot.0[..12]}…")
    expect tab.texts(css(".tray .drawn")) == ["#{lots[0].1}", "#{lots[1].1}"]
  })
}

test "the spreadsheet has a row for each proposal" with scenarios, test_tabs {
  play(() => {
    cast = close_round()
    tab = cast.ann.open_tab("/rounds/{cast.id}/decision")
    tab.click("Download as a spreadsheet")
    sheet = tab.downloads()[0].text()
    expect sheet.lines()[1..].join("; ")
      == [
        "3,Gases,Gases Lab,9,10,1st to 2nd,Accepted,",
        "5,Metal,Metal Lab,6,9,1st to 5th,In the lottery,",
        "2,Clays,Clays Lab,6,7,2nd to 5th,In the lottery,",
        "6,Sugar,Sugar Lab,6,6,2nd to 5th,In the lottery,",
        "4,Water,Water Lab,4,7,2nd to 5th,In the lottery,",
        "1,Salts,Salts Lab,1,3,6th,Declined,",
      ].join("; ")
  })
}

test "the list of rounds and the round's heading follow its stage" with scenarios, test_tabs {
  play(() => {
    cast = close_round()
    tab = cast.ann.open_tab("/")
    expect tab.is_visible("3 grains for 6 proposals") and tab.is_visible("Awaiting the draw")
    tab.click("Ryugu")
    expect tab.has_text(css("[aria-current=step]"), "Locked") and tab.count(css(".chart")) == 1

    cast.curator.send(Server.decision.draw(cast.id))
    tab.reload()
    expect tab.has_text(css("[aria-current=step]"), "Decided")
    tab.click("Rounds")
    expect tab.texts(css(".badge")) == ["Decided"]
  })
}
