// Scenes for getting from one screen to another.
import test_tabs { css }
import server/scenarios
import ./village { in_village }

test "the Round link leads back to the first screen" with scenarios, test_tabs {
  in_village(v => {
    tab = v.ann.open_tab("/streets")
    tab.click("Round")
    expect tab.address() == "/" and tab.texts(css("nav [aria-current]")) == ["Round"]
  })
}
