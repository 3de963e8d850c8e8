import test_tabs { css, open_tab, wait }
import ./steps { draw, strokes }

with test_tabs

test "a reload keeps the counts, the drawing and the bill" {
  tab = open_tab("/")
  tab.click("Hint")
  tab.reload()
  expect tab.texts(css(".purse b")) == ["1 penny"]
  steps.ask(tab, "A B AB")
  draw(tab, "AB CD BC")
  tab.click("Undo")
  tab.reload()
  expect tab.texts(css(".purse b")) == ["4 pence"]
  expect strokes(tab, "AB", "proved") == 1 and strokes(tab, "CD", "guessed") == 1
  expect strokes(tab, "BC", "guessed") == 0
}

test "a link opens its village, and a bad one goes back to the last" {
  tab = open_tab("/?village=7-123")
  expect tab.count(css(".villager")) == 7
  steps.ask(tab, "G")
  tab.visit("/?village=99-1")
  expect tab.address().ends_with("?village=7-123")
  expect tab.texts(css(".purse b")) == ["1 penny"]
}

test "two tabs in one village keep in step, and leave another village alone" {
  (one, two, other) = (open_tab("/"), open_tab("/"), open_tab("/?village=5-5"))
  steps.ask(other, "E")
  draw(one, "AB")
  wait(1s)
  steps.ask(two, "A B")
  draw(two, "CD")
  wait(1s)
  expect one.texts(css(".purse b")) == ["2 pence"] and one.count(css("#web .guessed")) == 2
  expect one.is_disabled("Undo")
  other.reload()
  expect other.texts(css(".purse b")) == ["1 penny"]
}

test "saved text that can't be read starts a fresh game" {
  tab = open_tab("/")
  tab.store(:local, "sticks-across-the-room", "\{\"visits\": 7")
  tab.reload()
  steps.ask(tab, "A")
  expect tab.texts(css(".speech")) == ["3"]
}
