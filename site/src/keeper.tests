import test_tabs { css, open_tab, wait }
import ./steps { ask, by_hand_switch, draw, open_by_hand, start_over, status }

with test_tabs

test "a game begins with the notebook, and can be switched until its first count or hint" {
  (tab, other) = (open_tab("/"), open_tab("/"))
  expect not tab.is_checked(by_hand_switch)
  draw(tab, "AB")
  tab.click(by_hand_switch)
  wait(1s)
  tab.reload()
  expect tab.is_checked(by_hand_switch) and other.is_checked(by_hand_switch)
  is_by_hand = each(true, false)
  if not is_by_hand { tab.click(by_hand_switch) }
  if each(true, false) { tab.click("Hint") } else { ask(tab, "A") }
  expect not tab.is_visible(by_hand_switch)
  expect tab.is_visible("Hand over to the notebook") == is_by_hand
  start_over(tab)
  expect not tab.is_checked(by_hand_switch)
}

test "by hand, counts alone settle nothing and foretell nothing" {
  set_time_limit(120s)
  tab = open_by_hand("4-8", "A B C AB AC BC")
  draw(tab, "AC")
  expect tab.is_visible("0 of 6 pairs settled") and tab.is_disabled("Draw what’s proved")
  expect tab.count(css("#web .stroke")) == 1 and tab.count(css("#web .guessed")) == 1
  tab.click("Ada on the porch")
  expect status(tab) == "For a penny, he’ll count the sticks across the doorway."
  expect tab.texts(css(".remainder")) == ["1/3", "0/3", "1/1"]
  tab.click("Pairs")
  expect tab.texts(css(".square")) == ["?", "?", "?", "?", "?", "?"]

  // Ada, Bram and Cora on the porch leaves Dunstan alone.
  tab.click("Ask the clerk")
  expect tab.texts(css(".remainder")) == ["1/3", "0/3", "1/1", "0/3"]
}

test "the page asks before it hands a game over, and then there's no going back" {
  set_time_limit(120s)
  tab = open_by_hand("4-8", "A B AB C D")
  tab.click("Hand over to the notebook")
  tab.click("Keep it by hand")
  expect tab.is_visible("0 of 6 pairs settled")
  steps.hand_over(tab)
  for _ in 0..2 {
    expect tab.is_visible("6 of 6 pairs settled") and tab.count(css(".keeper")) == 0
    tab.reload()
  }
}
