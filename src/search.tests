// The searches above the page's tables.
import test_tabs { css }
import server/scenarios
import ./helpers { open_round }
import ./main { play }

test "a proposal is found by its number and title together" with scenarios, test_tabs {
  play(() => {
    cast = open_round(1, 3)
    tab = cast.ann.open_tab("/rounds/{cast.id}")
    tab.type("Search proposals", "3. Gases")
    test_tabs.wait(1s)
    expect tab.texts(css(".row-link")) == ["3. Gases"]
  })
}

test "each table finds a row by any text that names it, and leaves the others out"
    with scenarios, test_tabs {
  set_time_limit(2m)
  play(() => {
    cast = open_round(1, 3)
    (address, search, names) = each(
      ("/rounds/{cast.id}", "Search proposals", ".row-link"),
      ("/rounds/{cast.id}", "Search proposals", ".two-lines small"),
      ("/rounds/{cast.id}/history", "Search the history", ".event"),
      ("/people", "Search people", ".two-lines small"),
    )

    tab = cast.curator.open_tab(address)
    shown = tab.texts(css(names))
    expect shown.size >= 3
    for name in shown {
      tab.type(search, name)
      test_tabs.wait(1s)
      expect tab.texts(css(names)) == [name]
    }
  })
}
