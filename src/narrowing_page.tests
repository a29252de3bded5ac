// What a locked round shows of its second look. helpers.tests has the rounds.
import test_tabs { css }
import server/scenarios
import ./helpers { WithDi, locking_call, narrowed_round, opening_call, split_round }
import ./main { play }
import ./ties

test "a proposal's screen shows both scores by name, and its first range if that narrowed"
    with scenarios, test_tabs {
  play(() => {
    WithDi { cast, di, .. } = narrowed_round()
    di.send(Server.ties.declare(cast.id, 4, "Kin"))
    cast.curator.send(locking_call(cast))
    tab = cast.ann.open_tab("/rounds/{cast.id}/proposals/1")
    expect tab.texts(css(".reviewer")) == ["ann", "bo", "di"]
    expect tab.texts(css(".score")) == ["9", "9", "4, then 8"]
    expect tab.texts(css(".list p")) == ["Sound", "Bold", "Wasteful", "Second look: I misread it"]
    expect tab.is_visible("Its first range was 4 to 9. After the second look, it's 8 to 9.")

    tab.visit("/rounds/{cast.id}/proposals/2")
    expect not tab.has_text(css("main"), "first range")

    tied = di.open_tab("/rounds/{cast.id}/proposals/4")
    expect tied.has_text(css(".reasons"), "Its first range was 2 to 5")
      and tied.count(css(".score")) == 0
  })
}

test "the chart draws the first range of each proposal that narrowed" with scenarios, test_tabs {
  play(() => {
    cast = narrowed_round().cast
    cast.curator.send(locking_call(cast))
    tab = cast.ann.open_tab("/rounds/{cast.id}/decision")
    expect tab.texts(css(".bar b")).join(" ") == "8 9 7 8 5 6 2 3"
    expect tab.texts(css(".first-range"))
      == ["4 to 9", "5 to 7", "2 to 5"].map(it => "First range: {it}")
    ticks = tab.bounding_boxes(css(".accepted .axis .cell"))
    outlines = tab.bounding_boxes(css(".chart .outline"))
    expect outlines.size == 3
    for i, (low, high) in [(4, 9), (5, 7), (2, 5)] {
      (bar, first, last) = (outlines[i], ticks[low - 1], ticks[high - 1])
      expect (bar.x - first.x).abs() < 2.0 and (bar.x + bar.width - last.x - last.width).abs() < 2.0
    }
  })
}

test "the spreadsheet has the first ranges just if the round had a second look"
    with scenarios, test_tabs {
  play(() => {
    kind = each("narrowed", "opened", "plain")
    cast = if kind == "narrowed" { narrowed_round().cast } else { split_round().cast }
    if kind == "opened" { cast.curator.send(opening_call(cast)) }
    cast.curator.send(locking_call(cast))
    tab = cast.ann.open_tab("/rounds/{cast.id}/decision")
    expect (tab.count(css(".outline")) > 0) == (kind == "narrowed")
    expect tab.has_text(css("main"), "Second look") == (kind != "plain")

    tab.click("Download as a spreadsheet")
    header = "Number,Proposal,Laboratory,Lowest,Highest,Could finish,Outcome,Lot"
    sheet = tab.downloads()[0].text()
    expect sheet.lines()[..2].join("; ") == match kind {
      "narrowed" =>
        "{header},First lowest,First highest; 1,Salts,Salts Lab,8,9,1st to 2nd,Accepted,,4,9"
      "opened" =>
        "{header},First lowest,First highest; 2,Clays,Clays Lab,7,8,1st to 3rd,In the lottery,,7,8"
      else => "{header}; 2,Clays,Clays Lab,7,8,1st to 3rd,In the lottery,"
    }
  })
}
