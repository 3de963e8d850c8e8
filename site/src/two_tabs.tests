// Two tabs in one village, each of which hears of the other's moves.
import test_tabs { css, open_tab, wait }
import ./helpers { notchley_web }
import ./steps { ask, by_hand_switch, choose_sum, draw, expect_by_hand, on_porch, open_by_hand, purse, start_over, status }

with test_tabs

test "two tabs in one village keep in step, and leave another village alone" {
  (one, two, other) = (open_tab("/"), open_tab("/"), open_tab("/?village=5-5"))
  ask(other, "E")
  draw(one, "AB")
  wait(1s)
  ask(two, "A B")
  draw(two, "CD")
  wait(1s)
  expect purse(one) == "2 pence" and one.count(css("#web .guessed")) == 2
  expect one.is_disabled("Undo")
  other.reload()
  expect purse(other) == "1 penny"
}

test "two tabs that are both handing in the same wrong web pay for it once" {
  tabs = [open_tab("/"), open_tab("/")]
  draw(tabs[0], "AB")
  wait(1s)
  for tab in tabs { tab.click("Hand it in") }
  for tab in tabs { tab.click("Risk it") }
  wait(1s)
  for tab in tabs { expect purse(tab) == "3 pence" }
  tabs[1].reload()
  expect purse(tabs[1]) == "3 pence"
}

test "a Why? closes when another tab starts over, and doesn't come back with another note" {
  (one, two) = (open_tab("/"), open_tab("/"))
  ask(one, "A")
  one.click(css(".totals button"))
  expect one.count(css(".why-dialog")) == 1
  start_over(two)
  ask(two, "C")
  wait(1s)
  expect one.count(css(".why-dialog")) == 0
  expect one.texts(css(".totals .claim")) == ["1 stick between Cora and Ada Bram Dunstan"]
}

test "a sum that two tabs are both making is written once, and closes in the other" {
  set_time_limit(120s)
  (tab, other) = (open_by_hand("4-8", "A B AB"), open_tab("/"))
  for one in [tab, other] { choose_sum(one, [1, 1, -1]) }
  tab.click("Write it down")
  wait(1s)
  expect other.count(css(".summing")) == 0
  for one in [tab, other] { expect_by_hand(one, 1) }
}

test "a sum that's half made is dropped when another tab starts over" {
  set_time_limit(120s)
  (tab, other) = (open_by_hand("4-8", "A B AB"), open_tab("/"))
  choose_sum(tab, [1, 1, -1])
  start_over(other)
  other.click(by_hand_switch)
  ask(other, "C")
  wait(1s)
  tab.click("Make a sum")
  expect tab.texts(css(".summing .times")) == ["0"]
}

test "“Risk it” hands in the web as it is by then, though another tab has changed it" {
  (tab, other) = (open_tab("/?village=5-5"), open_tab("/?village=5-5"))
  draw(tab, notchley_web)
  tab.click("Hand it in")
  draw(other, "AB")
  wait(1s)
  tab.click("Risk it")
  expect purse(tab) == "3 pence" and on_porch(tab) == ["Ada"]
  expect status(tab) == "Not quite. He counts 1 stick across this doorway, and your web has 2."
}
