import test_tabs { css, open_tab }
import ./steps { ask, purse }

with test_tabs

test "a link opens its village, and a bad one goes back to the last" {
  tab = open_tab("/?village=7-123")
  expect tab.count(css(".villager")) == 7
  ask(tab, "G")
  tab.visit("/?village=99-1")
  expect tab.address().ends_with("?village=7-123")
  expect purse(tab) == "1 penny"
}
