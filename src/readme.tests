// Follows "Try a round" in README.md, from its third step. Change the two together.
import test_tabs { BrowserTab, css }
import server/scenarios
import ./account { signed_in }
import ./main { play }
import ./people { invited }

fn save_scores(tab: BrowserTab, scores: [Int]) {
  tab.click("Score the next one")
  for score in scores {
    test_tabs.wait(10s)  // They read it first. With no pause, the toasts would cover the button.
    tab.click("{score}")
    tab.click("Save score")
  }
}

test "the README's round goes as it says" with scenarios, test_tabs {
  set_time_limit(2m)
  play(() => {
    ((ann, _), (bo, _), office) = (invited("ann"), invited("bo"), signed_in("admin").open_tab("/"))
    office.click("New round")
    office.type("Title", "Ryugu")
    office.type("Grains to lend", "2")
    office.click("Start the round")
    office.click("Enter proposals")
    for title in ["Salts", "Clays", "Gases", "Water"] {
      office.type("Title", title)
      office.type("Laboratory", "Kyushu")
      office.click("Add proposal")
    }

    office.click("Close")
    office.click("Panel")
    for name in ["ann", "bo"] {
      office.type("People to seat", name)
      office.click("{name} ({name}@example.com)")
    }

    office.click("Seat on the panel")
    (anns_desk, bos_desk) = (ann.open_tab("/"), bo.open_tab("/"))
    for desk in [anns_desk, bos_desk] { desk.click("Ryugu") }
    save_scores(anns_desk, [9, 5, 6, 1])
    bos_desk.click("3. Gases")
    bos_desk.click("Declare a tie")
    bos_desk.type("Reason", "Co-author")
    bos_desk.click("Save tie")
    bos_desk.click("Proposals")
    save_scores(bos_desk, [10, 7, 2])

    office.click("Decision")
    office.click("Lock the scores")
    office.click("Lock for good")
    expect office.is_visible("1 clear winner. 2 proposals draw lots for 1 grain.")
    expect office.texts(css(".title")) == ["1. Salts", "3. Gases", "2. Clays", "4. Water"]
    expect office.texts(css(".bar b")).join(" ") == "9 10 6 5 7 1 2"
    expect office.texts(css(".result"))
      == ["Accepted", "In the lottery", "In the lottery", "Declined"]

    office.click("Draw the lots")
    office.click("Draw now")
    expect office.texts(css(".result")) == ["Accepted", "Won by lot", "Lost by lot", "Declined"]
    office.click("Panel")
    expect office.texts(css(".figures div:first-child dd")) == ["5.3", "6.3"]
  })
}
