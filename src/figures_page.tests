// The figures on the Panel screen. helpers.tests has the scores of `split_round`.
import test_tabs { BrowserTab, css }
import server/scenarios
import ./helpers {
  WithDi, content, first_score, locking_call, narrowed_round, opening_call, split_round,
}
import ./main { play }
import ./panel
import ./people { invited }
import ./proposals
import ./ties

fn numbers_in(tab: BrowserTab) -> Text { tab.texts(css(".figures dd")).join(" ") }

test "the figures appear at the lock, for the curators and the panel" with scenarios, test_tabs {
  play(() => {
    WithDi { cast, di, .. } = split_round()
    tabs = [cast.curator, cast.ann, di].map(viewer => viewer.open_tab("/rounds/{cast.id}/panel"))
    if each(false, true) { cast.curator.send(opening_call(cast)) }
    test_tabs.wait(15s)
    for tab in tabs {
      expect tab.count(css(".name")) == 3 and tab.count(css(".figures, .figures-key")) == 0
    }

    cast.curator.send(locking_call(cast))
    test_tabs.wait(15s)
    expect tabs[2].texts(css(".name")) == ["ann", "bo", "di"]
    for tab in tabs {
      expect numbers_in(tab) == "5.8 2 0 7.3 0 3 5.7 1 0"
      expect tab.texts(css("li:first-child .figures dt")) == ["Mean", "Lowest on", "Highest on"]
      expect tab.has_text(css(".figures-key"), "below, or above, every other")
      expect tab.count(css(".left-out")) == 0
    }
  })
}

test "a whole mean keeps its decimal place" with scenarios, test_tabs {
  play(() => {
    cast = narrowed_round().cast
    cast.curator.send(locking_call(cast))
    expect numbers_in(cast.ann.open_tab("/rounds/{cast.id}/panel")) == "5.8 2 0 6.5 0 2 7.0 1 0"
  })
}

test "it says who gave no scores, and tells someone with a tie what's left out"
    with scenarios, test_tabs {
  play(() => {
    cast = split_round().cast
    ((_, ed_id), (flo, flo_id)) = (invited("ed"), invited("flo"))
    cast.curator.send(Server.panel.seat(cast.id, [ed_id, flo_id]))
    number = cast.curator.send(Server.proposals.add(cast.id, content("Metal")))
    _ = flo.send(first_score(cast.id, number, 10))
    cast.bo.send(Server.ties.declare(cast.id, number, "Kin"))
    cast.curator.send(locking_call(cast))

    office = cast.curator.open_tab("/rounds/{cast.id}/panel")
    expect numbers_in(office) == "5.8 2 0 7.3 0 3 5.7 1 0 10.0 0 0"
    expect office.texts(css("li:nth-child(4) .figures")) == ["No scores"]

    // Ed gave no score and Flo only scored Bo's proposal, and Bo mustn't tell them apart.
    tied = cast.bo.open_tab("/rounds/{cast.id}/panel")
    expect numbers_in(tied) == "5.8 2 0 7.3 0 3 5.7 1 0"
    expect tied.texts(css("p.figures")) == List.filled(2, Text("No scores that you can see"))
    expect tied.has_text(css(".left-out"), "You have a tie to proposal 5. The counts and figures")
  })
}

test "the rows fit a phone, even with a long name" with scenarios, test_tabs {
  play(() => {
    cast = split_round().cast
    (long, long_id) = invited("m".repeat(50))
    cast.curator.send(Server.panel.seat(cast.id, [long_id]))
    _ = long.send(first_score(cast.id, 1, 10))
    cast.curator.send(locking_call(cast))
    tab = cast.curator.open_tab("/rounds/{cast.id}/panel")
    tab.resize(320, 700)
    boxes = tab.bounding_boxes(css(".name, .tally, .figures dt, .figures dd"))
    expect boxes.size == 32 and boxes.all(box => box.x >= 0.0 and box.x + box.width <= 320.0)
  })
}
