// A new round starts with no ties, so one that's set aside says so, and lists its own.
import calls { Seen }
import test_tabs { BrowserTab, css }
import server/scenarios
import ./helpers { Cast, another_round, locking_call, open_round, round_of_four, score_all }
import ./main { play }
import ./panel
import ./people { invited }
import ./rounds
import ./state { Duty, Reason }
import ./ties

fn expect_warning(tab: BrowserTab, place: Str) {
  for words in [
    "A new round starts with no ties",
    "every tie has to be entered again",
    "A curator who has one has to be seated",
  ] {
    expect tab.has_text(css(place), words)
  }
}

// Each row's proposal, person, reason and side.
fn rows_in(tab: BrowserTab) -> List<Text> {
  tab.texts(css(".old-ties td")).chunks(4).map(cells => cells.join(" | "))
}

test "setting a round aside warns that its ties stay behind, and its Decision screen lists them"
    with scenarios, test_tabs {
  play(() => {
    (cast, (cy, cy_id)) = (open_round(1, 2), invited("cy", :curator))
    (id, admin) = (cast.id, cast.curator)
    admin.send(Server.panel.seat(id, [cy_id]))
    cast.ann.send(Server.ties.declare(id, 1, "Co-author"))
    admin.send(Server.ties.record(id, 1, cy_id, "Same laboratory"))
    admin.send(Server.panel.unseat(id, cy_id, Seen.of(0)))
    score_all(cast.bo, id, [5, 5])
    admin.send(locking_call(cast))

    office = admin.open_tab("/rounds/{id}/decision")
    expect office.count(css(".old-ties")) == 0
    office.click("Set the round aside")
    expect_warning(office, "dialog")
    office.type("Reason", "Bo co-wrote proposal 2")
    office.click("Set aside for good")
    expect_warning(office, ".old-ties")
    expect rows_in(office) == [
      "1. Salts | ann (ann@example.com) | Co-author | Declared by them",
      "1. Salts | cy (cy@example.com) | Same laboratory | Recorded by a curator",
    ]
    expect rows_in(cy.open_tab("/rounds/{id}/decision")) == rows_in(office)
    expect not office.is_visible("This round had no ties on record.")
  })
}

type Who = ann | bo
type Number = Int where 1 <= it <= 3
type Entered = List<(Number, Who, Duty)> where it.size <= 8

// Each tie is entered in an earlier round too, with another reason.
test "whatever ties a round had, just those are listed" (entered: Entered, is_bo_taken_off: Bool)
    with scenarios, test_tabs {
  set_time_limit(5m)
  play(() => {
    (earlier, (di, di_id)) = (open_round(1, 3), invited("di"))
    cast = another_round(earlier, 1, 3)
    var rows = List<Text>()
    for (number, who, side) in Set.of(entered) {
      reason: Reason = "Reason {rows.size}"
      enter(earlier, number, who, side, "An earlier one")
      enter(cast, number, who, side, reason)
      by = if side is :curator { "Recorded by a curator" } else { "Declared by them" }
      rows.push(
        "{number}. {["Salts", "Clays", "Gases"][number - 1]} | {who.name} | {reason} | {by}"
      )
    }

    if is_bo_taken_off {
      cast.curator.send(Server.panel.unseat(cast.id, cast.bo_id, Seen.of(0)))
    }

    cast.curator.send(Server.panel.seat(cast.id, [di_id]))
    score_all(di, cast.id, [5, 5, 5])
    cast.curator.send(locking_call(cast))
    cast.curator.send(Server.rounds.set_aside(cast.id, "A late tie"))

    tab = cast.ann.open_tab("/rounds/{cast.id}/decision")
    expect rows_in(tab).sorted() == rows.sorted()
    expect tab.is_visible("This round had no ties on record.") == rows.is_empty()
  })
}

fn enter(cast: Cast, number: Int, who: Who, side: Duty, reason: Reason) {
  (reviewer, reviewer_id) = if who is :ann {
    (cast.ann, cast.ann_id)
  } else {
    (cast.bo, cast.bo_id)
  }

  match side {
    :reviewer => reviewer.send(Server.ties.declare(cast.id, number, reason))
    :curator => cast.curator.send(Server.ties.record(cast.id, number, reviewer_id, reason))
  }
}

test "a round that had no ties says so" with scenarios, test_tabs {
  play(() => {
    cast = round_of_four()
    cast.curator.send(Server.rounds.set_aside(cast.id, "A late tie"))
    tab = cast.ann.open_tab("/rounds/{cast.id}/decision")
    expect_warning(tab, ".old-ties")
    expect tab.is_visible("This round had no ties on record.") and rows_in(tab).is_empty()
  })
}

test "withdrawing a proposal warns of its ties too" with scenarios, test_tabs {
  play(() => {
    cast = open_round(1, 1)
    tab = cast.curator.open_tab("/rounds/{cast.id}/proposals/1")
    tab.click("Withdraw proposal")
    expect tab.has_text(css("dialog"), "If it's entered again, it starts with no ties.")
  })
}
