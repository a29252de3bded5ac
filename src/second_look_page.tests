// What a curator sees of a second look. helpers.tests has the scores of `split_round`.
import calls { Seen }
import test_tabs { css }
import server/scenarios
import ./helpers { WithDi, narrowed_round, open_round, opening_call, split_round }
import ./main { play }
import ./panel
import ./proposals

test "a curator is told what's missing, and opens it, and the panel sees that"
    with scenarios, test_tabs {
  play(() => {
    cast = split_round().cast
    address = "/rounds/{cast.id}/decision"
    (office, desk) = (cast.curator.open_tab(address), cast.ann.open_tab(address))
    expect not desk.is_visible("Open a second look") and desk.count(css(".steps li")) == 3
    office.click("Open a second look")
    expect office.has_text(css("dialog"), "1 score is missing.")
    office.set_network(each(:ok, :lost_reply(1)))
    office.click("Open for good")
    test_tabs.wait(45s)

    for tab in [office, desk] {
      expect tab.has_text(css("[aria-current=step]"), "Second look")
      expect tab.has_text(css(".second-look-notice"), "3 proposals are disputed")
      expect not tab.is_visible("Open a second look") and not tab.has_text(css("body"), "already")
    }
  })
}

test "until it's opened, the Decision screen says what it would show, and what it's for"
    with scenarios, test_tabs {
  play(() => {
    cast = split_round().cast
    tab = each(cast.curator, cast.ann).open_tab("/rounds/{cast.id}/decision")
    expect tab.has_text(css(".sealed"), "Nobody sees anyone else's score")
    expect tab.texts(css(".second-look-offer")) == [
      "In a second look, those who scored a disputed proposal would see its scores and notes, without names, and could narrow its range.",
    ]

    cast.curator.send(opening_call(cast))
    expect test_tabs.becomes_true(15s, () => tab.count(css(".second-look-offer")) == 0)
  })
}

test "it isn't offered until every proposal has a score" with scenarios, test_tabs {
  play(() => {
    cast = open_round(1, each(0, 1))
    expect cast.curator.open_tab("/rounds/{cast.id}/decision").is_disabled("Open a second look")
  })
}

test "it says when nothing is disputed" with scenarios, test_tabs {
  play(() => {
    WithDi { cast, di, .. } = split_round()
    for number in [1, 3, 4] {
      cast.curator.send(Server.proposals.withdraw(cast.id, number, Seen.of(1)))
    }

    cast.curator.send(opening_call(cast))
    expect di.open_tab("/rounds/{cast.id}").has_text(css("main"), "Nothing is disputed")
  })
}

test "the curator is told how many second scores are missing, and locks" with scenarios, test_tabs {
  play(() => {
    cast = narrowed_round().cast
    tab = cast.curator.open_tab("/rounds/{cast.id}/decision")
    expect tab.texts(css(".checklist li"))
      == ["Every proposal has a score.", "The panel has given 3 of its 8 second scores."]
    tab.click("Lock the scores")
    expect tab.has_text(css("dialog"), "with 11 of 12 scores in. 5 second scores are missing.")
    tab.click("Lock for good")
    expect tab.is_visible("2 clear winners, and no need for a lottery.")
    expect tab.count(css(".steps .done")) == 4 and tab.count(css(".second-look-notice")) == 0
  })
}

test "the curator is offered all but entering and editing, and is warned of what's deleted"
    with scenarios, test_tabs {
  play(() => {
    cast = narrowed_round().cast
    tab = cast.curator.open_tab("/")
    expect tab.texts(css(".badge")) == ["Second look"]
    tab.click("Ryugu")
    expect tab.is_visible("Round settings") and not tab.is_visible("Enter proposals")
    tab.click("1. Salts")
    expect tab.is_visible("Withdraw proposal") and not tab.is_visible("Edit proposal")
    tab.click("Record a tie")
    expect tab.has_text(css("dialog"), "everyone's second scores on it are deleted too")
    tab.click("Cancel")

    tab.click("Panel")
    tab.click("Remove bo (bo@example.com)")
    expect tab.has_text(css("dialog"), "So are everyone's second scores on the proposals that")
    tab.click("Take off")
    expect cast.ann.send(Server.panel.list(cast.id)).map(it => it.name) == ["ann", "di"]
  })
}

test "everyone sees what's disputed, and how many second scores are in" with scenarios, test_tabs {
  play(() => {
    cast = narrowed_round().cast
    tab = each(cast.curator, cast.ann).open_tab("/")
    expect tab.texts(css(".tally-count")) == ["3 of 8"]
    tab.click("Ryugu")
    expect tab.texts(css(".stats dd")) == ["2", "4", "3", "11 of 12", "3 of 8"]
    expect tab.texts(css(".second-scores .tally-count")) == ["1 of 3", "1 of 3", "1 of 2"]
    expect tab.texts(css(".two-lines")).map(it => it.contains("Disputed"))
      == [true, false, true, true]
    tab.click("Panel")
    expect tab.texts(css(".list small"))
      == ["Second scores: 0 of 3", "Second scores: 2 of 3", "Second scores: 1 of 2"]
  })
}
