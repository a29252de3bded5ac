// The searches above the page's tables.
import test_tabs { css }
import server/scenarios
import ./helpers { open_round }
import ./main { play }

test "a proposal is found by its number and title together" with scenarios, test_tabs {
  play(() => {
    cast = open_round(1, 3)
    tab = cast.ann.open_tab("/rounds/{cast.id}")
    tab.type("Search proposals", "3. Gases")
    test_tabs.wait(1s)
    expect tab.texts(css(".row-link")) == ["3. Gases"]
  })
}
