// A proposal's screen after the lock. helpers.tests works out what `close_round` should show.
import test_tabs { css }
import server/scenarios
import ./account { joined }
import ./decision
import ./helpers { close_round, decision_of, first_score, locking_call, open_round }
import ./main { play }
import ./scoring
import ./ties

test "each proposal's screen says why it landed where it did" with scenarios, test_tabs {
  play(() => {
    cast = close_round()
    tab = cast.bo.open_tab("/rounds/{cast.id}/decision")
    tab.click("3. Gases")
    expect tab.is_visible("With 3 grains to lend, it wins even at its worst.")
    expect tab.texts(css(".reasons dd")) == ["Sure to beat it: none", "Could match or beat it: #5"]

    tab.click("#5")
    expect tab.texts(css(".reasons dt"))
      == ["At its best, it scores 9 and comes 1st.", "At its worst, it scores 6 and comes 5th."]
    expect tab.texts(css(".reasons dd"))
      == ["Sure to beat it: none", "Could match or beat it: #2, #3, #4, #6"]
    expect tab.is_visible("Its chance in the draw is 2 in 4.")
    expect tab.texts(css(".reviewer")) == ["ann", "bo"] and tab.texts(css(".score")) == ["6", "9"]

    tab.visit("/rounds/{cast.id}/proposals/1")
    expect tab.is_visible("With 3 grains to lend, it loses even at its best.")
    expect tab.is_visible("Sure to beat it: #2, #3, #4, #5, #6") and tab.count(css(".chances")) == 0
    expect not tab.is_visible("Save score") and not tab.is_visible("Declare a tie")
  })
}

test "after the draw, a proposal's screen says when its lot came up" with scenarios, test_tabs {
  play(() => {
    cast = close_round()
    cast.curator.send(Server.decision.draw(cast.id))
    third_drawn = decision_of(cast.bo, cast.id).placings[3].entry.number
    tab = cast.bo.open_tab("/rounds/{cast.id}/proposals/{third_drawn}")
    expect tab.is_visible("It was drawn 3rd of 4, with 2 grains left to lend.")
    expect tab.texts(css(".reasons .badge")) == ["Lost by lot"]
  })
}

test "notes are shown only after the lock, and never to someone with a tie"
    with scenarios, test_tabs {
  play(() => {
    cast = open_round(1, 1)
    reading = Server.scoring.unsealed(cast.id, 1)
    _ = cast.ann.send(first_score(cast.id, 1, 2, "Hopeless"))
    expect cast.curator.send(reading) is none and cast.bo.send(reading) is none

    cast.bo.send(Server.ties.declare(cast.id, 1, "My own lab"))
    cast.curator.send(locking_call(cast))
    address = "/rounds/{cast.id}/proposals/1"
    expect cast.curator.open_tab(address).is_visible("Hopeless")
    expect cast.bo.open_tab(address).has_text(css("main"), "but not who said what.")
    expect cast.bo.send(reading) is none
    expect joined("mal").send(reading) fails e and e.kind is :not_found
  })
}
