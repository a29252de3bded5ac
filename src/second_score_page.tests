// What a reviewer sees of a second look. helpers.tests has the scores of `split_round`.
import calls { Edit, Seen }
import test_tabs { css }
import server/scenarios
import ./helpers { WithDi, content, narrowed_round, opening_call, split_round }
import ./main { play }
import ./proposals
import ./second_look
import ./state { Assessment }
import ./ties

test "a reviewer is led through the proposals that want their second score"
    with scenarios, test_tabs {
  play(() => {
    WithDi { cast, di, .. } = split_round()
    cast.curator.send(opening_call(cast))
    tab = di.open_tab("/")
    expect tab.texts(css(".badge")) == ["Second look: 2 for you"]
    tab.click("Ryugu")
    expect tab.texts(css(".own-status")).map(it => it.contains("To score again"))
      == [true, false, true, false]
    expect tab.is_visible("Not scored")

    tab.click("Score the next one")
    expect tab.texts(css(".first-scores .score")) == ["4", "9", "9"]
    expect tab.texts(css(".first-scores li p")) == ["Wasteful", "Bold", "Sound"]
    expect ["3", "4", "9", "10"].map(it => tab.is_disabled(it)) == [true, false, false, true]
    tab.click("Save second score")
    expect tab.is_visible("Choose a second score from 4 to 9.")
    tab.click("8")
    tab.type("Your note", "I misread it")
    tab.click("Save second score")

    expect tab.texts(css(".first-scores .score")) == ["5", "6", "7"]
    tab.click("7")
    tab.click("Save second score")
    expect tab.texts(css(".own-status")) == ["4, then 8", "7", "6, then 7", "Not scored"]
    expect tab.is_visible("You're up to date.")
  })
}

test "a reviewer changes a second score, clears it, and gives another" with scenarios, test_tabs {
  play(() => {
    WithDi { cast, di, .. } = narrowed_round()
    (address, reading) = ("/rounds/{cast.id}/proposals/1", Server.second_look.dispute(cast.id, 1))
    tab = di.open_tab(address)
    expect tab.is_checked("8") and tab.value("Your note") == "I misread it"
    tab.click("7")
    tab.click("Save second score")
    expect di.send(reading)?.own_second == Assessment { score: 7, note: "I misread it" }

    tab.visit(address)
    tab.click("Clear second score")
    expect di.send(reading)?.own_second is none
    expect not tab.is_checked("7") and not tab.is_visible("Clear second score")
    tab.click("6")
    tab.click("Save second score")
    expect di.send(reading)?.own_second == Assessment { score: 6 }
  })
}

test "those who can't give a second score are told why, and see nobody else's score"
    with scenarios, test_tabs {
  play(() => {
    WithDi { cast, di, .. } = narrowed_round()
    for (viewer, number, words) in [
      (cast.curator, 1, "1 of 3 second scores are in."),
      (di, 2, "This proposal isn't disputed, so your score of 7 stands."),
      (di, 4, "You have no first score on this proposal"),
    ] {
      tab = viewer.open_tab("/rounds/{cast.id}/proposals/{number}")
      expect tab.has_text(css("main"), words) and tab.count(css(".score, .scale")) == 0
    }
  })
}

test "a first score from a page that was opened earlier is refused" with scenarios, test_tabs {
  play(() => {
    WithDi { cast, di, .. } = split_round()
    tab = di.open_tab("/rounds/{cast.id}/proposals/1")
    tab.click("8")
    tab.set_network(:late_request(2s))
    tab.click("Save score")
    cast.curator.send(opening_call(cast))
    expect test_tabs.becomes_true(
      5s,
      () => tab.has_text(css("body"), "no first score can be given"),
    )
    row = di.send(Server.proposals.list(cast.id))[0]
    expect row.own_score == 4 and row.own_second_score is none
  })
}

test "only a proposal with no score left wants a first one, and not one that was edited"
    with scenarios, test_tabs {
  play(() => {
    WithDi { cast, di, .. } = split_round()
    _ = cast.curator.send(
      Server.proposals.update(cast.id, 2, Edit.of(content("Clays"), content("Ice")))
    )
    for number in [1, 3] {
      cast.curator.send(Server.proposals.withdraw(cast.id, number, Seen.of(1)))
    }

    cast.curator.send(opening_call(cast))
    for scorer in [cast.ann, cast.bo] { scorer.send(Server.ties.declare(cast.id, 4, "Kin")) }

    tab = di.open_tab("/rounds/{cast.id}")
    expect tab.texts(css(".own-status .badge")) == ["Edited since", "To score"]
    tab.click("Score the next one")
    expect tab.has_text(css("form"), "It takes just one, which can't then be changed.")
    tab.click("3")
    tab.click("Save score")
    expect tab.is_visible("You're up to date.")
    tab.click("4. Water")
    expect tab.has_text(css("main"), "your score of 3 stands") and not tab.is_visible("Save score")
  })
}
