// Setting a locked round aside.
import calls { Seen }
import tasks
import test_tabs { BrowserTab, css }
import server/scenarios { kill, start }
import ./decision { Decision }
import ./helpers {
  Cast, another_round, decision_of, locking_call, open_round, round_of_four, score_all,
}
import ./history
import ./main { play }
import ./panel
import ./people { invited }
import ./rounds
import ./state { Reason, Side }
import ./ties

test "a round is set aside for good, and its lock and any draw stay as they were" with scenarios {
  play(() => {
    (cast, (cy, _)) = (round_of_four(), invited("cy", :curator))
    (id, ann) = (cast.id, cast.ann)
    if each(false, true) { cast.curator.send(Server.decision.draw(id)) }
    before = decision_of(ann, id)
    expect not before.is_set_aside and ann.send(Server.rounds.one(id)).set_aside is none
    cast.curator.send(Server.rounds.set_aside(id, "Bo co-wrote proposal 2"))
    if each(false, true) {
      kill()
      start([])
    }

    expect cy.send(Server.rounds.set_aside(id, "Mine")) fails e
      and e.message == "Admin has already set this round aside, and their reason stands."
    expect cy.send(Server.decision.draw(id)) fails e and e.message.contains("has been set aside")
    expect decision_of(ann, id) == Decision { ..before, is_set_aside: true }

    (round, latest) = (ann.send(Server.rounds.one(id)), ann.send(Server.history.list(id))[0])
    expect latest.sentence == "Admin set the round aside (Bo co-wrote proposal 2)."
    expect round.stage is :set_aside
      and round.set_aside
        == rounds.ShownSetAside { name: "Admin", at: latest.at, reason: "Bo co-wrote proposal 2" }
  })
}

test "a round isn't set aside before its lock, or by a reviewer" with scenarios {
  play(() => {
    is_locked = each(false, true)
    cast = if is_locked { round_of_four() } else { open_round(1, 1) }
    call = Server.rounds.set_aside(cast.id, "A late tie")
    expect cast.ann.send(call) fails e and e.kind is :forbidden
    if not is_locked {
      expect cast.curator.send(call) fails e and e.message.contains("once its scores are locked")
    }

    expect cast.ann.send(Server.rounds.one(cast.id)).set_aside is none
  })
}

test "a reason for setting aside has 1 to 160 characters, and isn't blank" with scenarios {
  play(() => {
    cast = round_of_four()
    statuses = ["", "  ", "é".repeat(161), "é".repeat(160)].map(reason => {
      body = "\{\"id\":\"{cast.id}\",\"reason\":\"{reason}\"\}"
      Int(cast.curator.post("/_calls/rounds/set_aside", body).status())
    })

    expect statuses == [400, 400, 400, 200]
  })
}

test "when two set a round aside as a third draws, one reason stands, and no draw comes after it"
    with scenarios {
  set_time_limit(2m)
  play(() => {
    cast = round_of_four()
    (curators, names) =
      ([cast.curator, invited("cy", :curator).0, invited("di", :curator).0], ["Admin", "cy", "di"])
    simulate(only: [], () => {
      replies = tasks.map_index(3, i => curators[i].post_call(match i {
        2 => Server.decision.draw(cast.id)
        else => Server.rounds.set_aside(cast.id, Reason("Reason {i}"))
      }))

      first = if replies[0].status() == 200 { 0 } else { 1 }
      expect replies[first].status() == 200
        and replies[1 - first].contains("{names[first]} has already set this round aside")
      is_drawn = decision_of(cast.ann, cast.id).drawn is not none
      expect if is_drawn {
        replies[2].status() == 200
      } else {
        replies[2].contains("has been set aside")
      }

      lines = cast.ann.send(Server.history.list(cast.id)).map(event => event.sentence)
      expect lines[0] == "{names[first]} set the round aside (Reason {first})."
      expect lines[1] == if is_drawn { "di drew the lots." } else { "Admin locked the scores." }
    })
  })
}

// ## On the page

fn ask_to_set_aside(tab: BrowserTab, reason: Str) {
  tab.click("Set the round aside")
  tab.type("Reason", reason)
}

test "a curator sets a round aside, and the list and each screen say who did, when and why"
    with scenarios, test_tabs {
  set_time_limit(2m)
  play(() => {
    cast = round_of_four()
    address = "/rounds/{cast.id}"
    cast.curator.send(Server.decision.draw(cast.id))
    (office, desk) = (cast.curator.open_tab("{address}/decision"), cast.ann.open_tab(address))
    expect not desk.is_visible("Set the round aside")
    ask_to_set_aside(office, "  ")
    office.click("Set aside for good")
    expect office.is_visible("Give a reason, in up to 160 characters.")
    office.click("Cancel")
    expect cast.ann.send(Server.rounds.one(cast.id)).stage is :decided

    ask_to_set_aside(office, "Bo co-wrote proposal 2")
    office.click("Set aside for good")
    expect not office.is_visible("Set the round aside") and office.count(css("dialog")) == 0

    kill()
    start([])
    desk.visit("/")
    expect desk.texts(css(".badge")) == ["Set aside"]
    for screen in ["", "/proposals/1", "/panel", "/decision", "/history"] {
      expect_notice(desk)
      desk.visit("{address}{screen}")
      expect desk.texts(css("header .badge")) == ["Set aside"] and not desk.is_visible("Decided")
    }

    expect_notice(desk)
  })
}

fn expect_notice(tab: BrowserTab) {
  [notice] = tab.texts(css(".set-aside-notice")) else panic("there should be one notice")
  expect notice.starts_with("Set aside by Admin, Mar 1, 2027")
    and notice.ends_with("Its outcomes no longer stand. The reason: “Bo co-wrote proposal 2”")
}

test "a round that isn't locked has no button to set it aside" with scenarios, test_tabs {
  play(() => {
    cast = another_round(round_of_four(), 1, 1)
    expect not cast.curator.open_tab("/rounds/{cast.id}/decision").is_visible("Set the round aside")
  })
}

test "a page that was opened earlier can't draw the lots, or set the round aside again"
    with scenarios, test_tabs {
  play(() => {
    cast = round_of_four()
    tab = invited("cy", :curator).0.open_tab("/rounds/{cast.id}/decision")
    is_drawing = each(true, false)
    if is_drawing { tab.click("Draw the lots") } else { ask_to_set_aside(tab, "Mine") }
    tab.set_network(:late_request(5s))
    tab.click(if is_drawing { "Draw now" } else { "Set aside for good" })
    cast.curator.send(Server.rounds.set_aside(cast.id, "Bo co-wrote proposal 2"))
    test_tabs.wait(30s)

    refusal = if is_drawing { "so no lots can be drawn" } else { "Admin has already set this" }
    expect tab.has_text(css("body"), refusal) and decision_of(cast.ann, cast.id).drawn is none
    expect_notice(tab)
    expect not tab.is_visible("Draw the lots")
      and not tab.is_visible("Waiting for a curator to draw")
  })
}

// All that a decision's screen says of the ranges and the draw.
fn figures(tab: BrowserTab) -> List<List<Text>> {
  [".title", ".bar b", ".places", ".tray li", ".command", ".tickets td"].map(
    part => tab.texts(css(part))
  )
}

test "each outcome is marked as set aside, and the ranges and the draw read as before"
    with scenarios, test_tabs {
  set_time_limit(2m)
  play(() => {
    (cast, is_drawn) = (round_of_four(), each(true, false))
    if is_drawn { cast.curator.send(Server.decision.draw(cast.id)) }
    tab = cast.ann.open_tab("/rounds/{cast.id}/decision")
    (before, headline) = (figures(tab), tab.texts(css(".summary h2"))[0])
    expect not tab.has_text(css("body"), "Set aside") and tab.count(css(".tray.set-aside")) == 0

    cast.curator.send(Server.rounds.set_aside(cast.id, "Bo co-wrote proposal 2"))
    tab.reload()
    expect figures(tab) == before and tab.count(css(".tray.set-aside")) == 1
    expect tab.texts(css(".summary h2")) == ["Set aside. This decision no longer stands."]
    expect tab.is_visible("It was: {headline}")
    expect tab.is_visible("Set aside. This draw no longer stands.") == is_drawn
    (second, third) = if is_drawn {
      ("Won by lot", "Lost by lot")
    } else {
      ("In the lottery", "In the lottery")
    }

    were = ["Accepted", second, third, "Declined"].map(label => "was: {label}")
    expect tab.texts(css(".result .badge")) == List.filled(4, Text("Set aside"))
    expect tab.texts(css(".result small")) == were

    tab.click("Download as a spreadsheet")
    sheet = tab.downloads()[0].text()
    rows = sheet.lines()[1..]
    expect rows.map(row => Text(row.split(',').list()[6])) == were.map(was => "Set aside ({was})")
    expect rows[0] == "1,Salts,Salts Lab,9,10,1st,Set aside (was: Accepted),"

    tab.click("1. Salts")
    expect tab.texts(css(".reasons .badge")) == ["Set aside"] and tab.is_visible("was: Accepted")
    expect tab.is_visible("With 2 grains to lend, it wins even at its worst.")
    tab.visit("/rounds/{cast.id}/proposals/2")
    expect tab.is_visible("Its chance in the draw was 1 in 2, but the lots will never be drawn.")
      == not is_drawn
  })
}

// ## Its ties, which a new round doesn't take over

fn expect_warning(tab: BrowserTab, place: Str) {
  for words in [
    "A new round starts with no ties",
    "every tie has to be entered again",
    "A curator who has one has to be seated",
  ] {
    expect tab.has_text(css(place), words)
  }
}

// Each row's proposal, person, reason and side.
fn rows_in(tab: BrowserTab) -> List<Text> {
  tab.texts(css(".old-ties td")).chunks(4).map(cells => cells.join(" | "))
}

test "setting a round aside warns that its ties stay behind, and its Decision screen lists them"
    with scenarios, test_tabs {
  play(() => {
    (cast, (cy, cy_id)) = (open_round(1, 2), invited("cy", :curator))
    (id, admin) = (cast.id, cast.curator)
    admin.send(Server.panel.seat(id, [cy_id]))
    cast.ann.send(Server.ties.declare(id, 1, "Co-author"))
    admin.send(Server.ties.record(id, 1, cy_id, "Same laboratory"))
    admin.send(Server.panel.unseat(id, cy_id, Seen.of(0)))
    score_all(cast.bo, id, [5, 5])
    admin.send(locking_call(cast))

    office = admin.open_tab("/rounds/{id}/decision")
    expect office.count(css(".old-ties")) == 0
    office.click("Set the round aside")
    expect_warning(office, "dialog")
    office.type("Reason", "Bo co-wrote proposal 2")
    office.click("Set aside for good")
    expect_warning(office, ".old-ties")
    expect rows_in(office) == [
      "1. Salts | ann (ann@example.com) | Co-author | Declared by them",
      "1. Salts | cy (cy@example.com) | Same laboratory | Recorded by a curator",
    ]
    expect rows_in(cy.open_tab("/rounds/{id}/decision")) == rows_in(office)
    expect not office.is_visible("This round had no ties on record.")
  })
}

type Who = ann | bo
type Number = Int where 1 <= it <= 3
type Entered = List<(Number, Who, Side)> where it.size <= 8

// Each tie is entered in an earlier round too, with another reason.
test "a set-aside round lists just the ties that it had" (entered: Entered, is_bo_taken_off: Bool)
    with scenarios, test_tabs {
  set_time_limit(5m)
  play(() => {
    (earlier, (di, di_id)) = (open_round(1, 3), invited("di"))
    cast = another_round(earlier, 1, 3)
    var rows = List<Text>()
    for (number, who, side) in Set.of(entered) {
      reason: Reason = "Reason {rows.size}"
      enter(earlier, number, who, side, "An earlier one")
      enter(cast, number, who, side, reason)
      by = if side is :curator { "Recorded by a curator" } else { "Declared by them" }
      rows.push(
        "{number}. {["Salts", "Clays", "Gases"][number - 1]} | {who.name} | {reason} | {by}"
      )
    }

    if is_bo_taken_off {
      cast.curator.send(Server.panel.unseat(cast.id, cast.bo_id, Seen.of(0)))
    }

    cast.curator.send(Server.panel.seat(cast.id, [di_id]))
    score_all(di, cast.id, [5, 5, 5])
    cast.curator.send(locking_call(cast))
    cast.curator.send(Server.rounds.set_aside(cast.id, "A late tie"))

    tab = cast.ann.open_tab("/rounds/{cast.id}/decision")
    expect rows_in(tab).sorted() == rows.sorted()
    expect tab.is_visible("This round had no ties on record.") == rows.is_empty()
  })
}

fn enter(cast: Cast, number: Int, who: Who, side: Side, reason: Reason) {
  (reviewer, reviewer_id) = if who is :ann {
    (cast.ann, cast.ann_id)
  } else {
    (cast.bo, cast.bo_id)
  }

  match side {
    :reviewer => reviewer.send(Server.ties.declare(cast.id, number, reason))
    :curator => cast.curator.send(Server.ties.record(cast.id, number, reviewer_id, reason))
  }
}

test "a set-aside round that had no ties says so" with scenarios, test_tabs {
  play(() => {
    cast = round_of_four()
    cast.curator.send(Server.rounds.set_aside(cast.id, "A late tie"))
    tab = cast.ann.open_tab("/rounds/{cast.id}/decision")
    expect_warning(tab, ".old-ties")
    expect tab.is_visible("This round had no ties on record.") and rows_in(tab).is_empty()
  })
}
