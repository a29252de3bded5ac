import test_tabs { css }
import server/scenarios
import ./account { joined }
import ./main { play }

test "the example in How it works follows its sliders" with scenarios, test_tabs {
  play(() => {
    tab = joined("ann").open_tab("/")
    tab.click("How it works")
    expect tab.is_visible("1 clear winner. 3 proposals draw lots for 1 grain.")

    // At 9 to 10, it and Amino acids are both ahead of all the rest.
    tab.type("Highest score", "10")
    tab.type("Lowest score", "9")
    expect tab.texts(css(".accepted .title")) == ["1. Your proposal", "2. Amino acids"]
    expect tab.is_visible("2 clear winners, and no need for a lottery.")

    tab.type("Grains to lend", "3")
    expect tab.texts(css(".lottery .title")) == ["3. Noble gases", "4. Trapped water"]
  })
}

test "How it works explains the second look" with scenarios, test_tabs {
  play(() => {
    tab = joined("ann").open_tab("/how-it-works")
    for words in ["2 or more apart", "without names", "counts in place of their first"] {
      expect tab.has_text(css(".second-look"), words)
    }
  })
}
