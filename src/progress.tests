import calls { Edit }
import test_tabs { css }
import server/scenarios
import ./helpers { Cast, content, open_round, score_all }
import ./main { play }
import ./proposals
import ./ties

// Of four proposals, Ann has scored two and has a tie to the last. Bo has scored the first.
fn half_scored() -> Cast {
  cast = open_round(2, 4)
  score_all(cast.ann, cast.id, [8, none, 3])
  cast.ann.send(Server.ties.declare(cast.id, 4, "Co-author"))
  score_all(cast.bo, cast.id, [5])
  cast
}

test "the curator sees how many scores are in, leaving out ties" with scenarios, test_tabs {
  play(() => {
    tab = half_scored().curator.open_tab("/")
    expect tab.texts(css(".tally-count")) == ["3 of 7"]
    tab.click("Ryugu")
    expect tab.texts(css(".stats dd")) == ["2", "4", "2", "3 of 7"]
    expect tab.texts(css(".tally-count")) == ["2 of 2", "0 of 2", "1 of 2", "0 of 1"]
    tab.click("Panel")
    expect tab.texts(css(".tally-count")) == ["2 of 3", "1 of 4"]
  })
}

test "a reviewer is led through what they have left, and back to what they skipped"
    with scenarios, test_tabs {
  play(() => {
    cast = half_scored()
    tab = cast.bo.open_tab("/")
    expect tab.is_visible("3 for you to score")
    tab.visit("/rounds/{cast.id}/proposals/3")
    for title in ["3. Gases", "4. Water", "2. Clays"] {
      expect tab.texts(css("article h2")) == [title]
      tab.click("6")
      tab.click("Save score")
    }

    expect tab.address() == "/rounds/{cast.id}" and tab.has_text(css("main"), "You're up to date.")
    expect tab.texts(css(".own-status")) == ["5", "6", "6", "6"]
  })
}

test "a reviewer is asked to look again at a proposal that has been edited"
    with scenarios, test_tabs {
  play(() => {
    cast = half_scored()
    (salts, gases) = (content("Salts"), content("Gases"))
    _ = cast.curator.send(Server.proposals.update(cast.id, 1, Edit.of(salts, content("Brines"))))
    _ = cast.curator.send(Server.proposals.update(cast.id, 3, Edit.of(gases, gases)))
    tab = cast.ann.open_tab("/")
    expect tab.is_visible("2 for you to score")
    tab.click("Ryugu")
    expect tab.texts(css(".own-status .badge")) == ["Edited since", "To score", "You have a tie"]

    tab.click("Score the next one")
    expect tab.has_text(css("main"), "This has been edited since you scored it.")
    tab.click("Save score")
    expect cast.ann.send(Server.proposals.one(cast.id, 1)).own_status is :scored
  })
}

test "a score from before an edit is pointed out at the lock, and still counts"
    with scenarios, test_tabs {
  play(() => {
    cast = open_round(1, 1)
    score_all(cast.ann, cast.id, [8])
    _ = cast.curator.send(
      Server.proposals.update(cast.id, 1, Edit.of(content("Salts"), content("Ice")))
    )
    tab = cast.curator.open_tab("/rounds/{cast.id}/decision")
    expect tab.is_visible("1 score dates from before an edit to the proposal.")
    tab.click("Lock the scores")
    tab.click("Lock for good")
    tab.click("1. Ice")
    expect tab.is_visible("Scored before the proposal was last edited")
    expect tab.texts(css(".score")) == ["8"]
  })
}
