// What the page shows of a round that's set aside.
import test_tabs { BrowserTab, css }
import server/scenarios { kill, start }
import ./decision
import ./helpers { another_round, decision_of, round_of_four }
import ./main { play }
import ./people { invited }
import ./rounds

fn ask_to_set_aside(tab: BrowserTab, reason: Str) {
  tab.click("Set the round aside")
  tab.type("Reason", reason)
}

test "a curator sets a round aside, and the list and each screen say who did, when and why"
    with scenarios, test_tabs {
  set_time_limit(2m)
  play(() => {
    cast = round_of_four()
    address = "/rounds/{cast.id}"
    cast.curator.send(Server.decision.draw(cast.id))
    (office, desk) = (cast.curator.open_tab("{address}/decision"), cast.ann.open_tab(address))
    expect not desk.is_visible("Set the round aside")
    ask_to_set_aside(office, "  ")
    office.click("Set aside for good")
    expect office.is_visible("Give a reason, in up to 160 characters.")
    office.click("Cancel")
    expect cast.ann.send(Server.rounds.one(cast.id)).stage is :decided

    ask_to_set_aside(office, "Bo co-wrote proposal 2")
    office.click("Set aside for good")
    expect not office.is_visible("Set the round aside") and office.count(css("dialog")) == 0

    kill()
    start([])
    desk.visit("/")
    expect desk.texts(css(".badge")) == ["Set aside"]
    for screen in ["", "/proposals/1", "/panel", "/decision", "/history"] {
      expect_notice(desk)
      desk.visit("{address}{screen}")
      expect desk.texts(css("header .badge")) == ["Set aside"] and not desk.is_visible("Decided")
    }

    expect_notice(desk)
  })
}

fn expect_notice(tab: BrowserTab) {
  [notice] = tab.texts(css(".set-aside-notice")) else panic("there should be one notice")
  expect notice.starts_with("Set aside by Admin, Mar 1, 2027")
    and notice.ends_with("Its outcomes no longer stand. The reason: “Bo co-wrote proposal 2”")
}

test "a round that isn't locked has no button to set it aside" with scenarios, test_tabs {
  play(() => {
    cast = another_round(round_of_four(), 1, 1)
    expect not cast.curator.open_tab("/rounds/{cast.id}/decision").is_visible("Set the round aside")
  })
}

test "a page that was opened earlier can't draw the lots, or set the round aside again"
    with scenarios, test_tabs {
  play(() => {
    cast = round_of_four()
    tab = invited("cy", :curator).0.open_tab("/rounds/{cast.id}/decision")
    is_drawing = each(true, false)
    if is_drawing { tab.click("Draw the lots") } else { ask_to_set_aside(tab, "Mine") }
    tab.set_network(:late_request(5s))
    tab.click(if is_drawing { "Draw now" } else { "Set aside for good" })
    cast.curator.send(Server.rounds.set_aside(cast.id, "Bo co-wrote proposal 2"))
    test_tabs.wait(30s)

    refusal = if is_drawing { "so no lots can be drawn" } else { "Admin has already set this" }
    expect tab.has_text(css("body"), refusal) and decision_of(cast.ann, cast.id).drawn is none
    expect_notice(tab)
    expect not tab.is_visible("Draw the lots")
      and not tab.is_visible("Waiting for a curator to draw")
  })
}

// All that a decision's screen says of the ranges and the draw.
fn figures(tab: BrowserTab) -> List<List<Text>> {
  [".title", ".bar b", ".places", ".tray li", ".command", ".tickets td"].map(
    part => tab.texts(css(part))
  )
}

test "each outcome is marked as set aside, and the ranges and the draw read as before"
    with scenarios, test_tabs {
  set_time_limit(2m)
  play(() => {
    (cast, is_drawn) = (round_of_four(), each(true, false))
    if is_drawn { cast.curator.send(Server.decision.draw(cast.id)) }
    tab = cast.ann.open_tab("/rounds/{cast.id}/decision")
    (before, headline) = (figures(tab), tab.texts(css(".summary h2"))[0])
    expect not tab.has_text(css("body"), "Set aside") and tab.count(css(".tray.set-aside")) == 0

    cast.curator.send(Server.rounds.set_aside(cast.id, "Bo co-wrote proposal 2"))
    tab.reload()
    expect figures(tab) == before and tab.count(css(".tray.set-aside")) == 1
    expect tab.texts(css(".summary h2")) == ["Set aside. This decision no longer stands."]
    expect tab.is_visible("It was: {headline}")
    expect tab.is_visible("Set aside. This draw no longer stands.") == is_drawn
    (second, third) = if is_drawn {
      ("Won by lot", "Lost by lot")
    } else {
      ("In the lottery", "In the lottery")
    }

    were = ["Accepted", second, third, "Declined"].map(label => "was: {label}")
    expect tab.texts(css(".result .badge")) == List.filled(4, Text("Set aside"))
    expect tab.texts(css(".result small")) == were

    tab.click("Download as a spreadsheet")
    sheet = tab.downloads()[0].text()
    rows = sheet.lines()[1..]
    expect rows.map(row => Text(row.split(',').list()[6])) == were.map(was => "Set aside ({was})")
    expect rows[0] == "1,Salts,Salts Lab,9,10,1st,Set aside (was: Accepted),"

    tab.click("1. Salts")
    expect tab.texts(css(".reasons .badge")) == ["Set aside"] and tab.is_visible("was: Accepted")
    expect tab.is_visible("With 2 grains to lend, it wins even at its worst.")
    tab.visit("/rounds/{cast.id}/proposals/2")
    expect tab.is_visible("Its chance in the draw was 1 in 2, but the lots will never be drawn.")
      == not is_drawn
  })
}
