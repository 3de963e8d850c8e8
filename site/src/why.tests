import test_tabs { css, open_tab }
import ./steps { ask }

with test_tabs

test "a proved debt shows its sum, and only the counts that force it" {
  tab = open_tab("/")
  ask(tab, "A C B AB")
  tab.click("Pairs")
  tab.click("Ada and Bram: exactly 2 sticks")
  tab.click(css(".verdict button"))
  expect tab.texts(css("dialog h2")) == ["Exactly 2 sticks between Ada and Bram"]
  expect tab.texts(css(".term p")) == [
    "Count 1, with Ada on the porch",
    "Count 3, with Bram on the porch",
    "Count 4, with Ada Bram on the porch",
  ]
  expect tab.texts(css(".sum b")) == ["+3", "+3", "−2", "4"]
  expect tab.has_text(
    css(".total"),
    "counted twice, and no other is left in the sum. That makes 4 ÷ 2 = 2.",
  )
  expect tab.count(css(".less .diagram path")) == 4 and tab.count(css(".total .diagram path")) == 1
  expect tab.texts(css(".evidence small")) == ["No. 1", "No. 3", "No. 4"]
  expect tab.texts(css(".evidence b")) == ["3", "3", "2"]
  tab.press("escape")
  expect tab.count(css("dialog")) == 0
}

test "a step that leans on an earlier one can be followed back" {
  tab = open_tab("/")
  ask(tab, "A B AB")
  tab.click("Pairs")
  tab.click("Ada and Cora: at most 1 stick")
  tab.click(css(".verdict button"))
  expect tab.texts(css(".sum b")) == ["+3", "−2", "1"]
  expect tab.has_text(css(".total"), "That makes at most 1.")
  tab.click(css(".term button"))
  expect tab.texts(css("dialog h2")) == ["Exactly 2 sticks between Ada and Bram"]
  tab.click("Back")
  expect tab.texts(css("dialog h2")) == ["At most 1 stick between Ada and Cora"]
  tab.click("Close")
  expect tab.count(css("dialog")) == 0
}

test "a debt whose size isn't settled has a reason for each of its limits" {
  tab = open_tab("/")
  ask(tab, "A AB")
  expect tab.texts(css(".debts .claim")) == ["1 to 3 sticks between Ada and Bram"]
  expect tab.has_text(css(".totals"), "By count 1. 1 already pinned down.")
  tab.click("Pairs")
  tab.click("Ada and Bram: 1 to 3 sticks")
  tab.click("at least 1")
  expect tab.texts(css(".sum b")) == ["+3", "−2", "1"]
  expect tab.has_text(css(".total"), "can only take from the sum. That makes at least 1.")
  tab.click("Close")
  tab.click("at most 3")
  expect tab.texts(css(".evidence small")) == ["No. 1"]
}

test "a pair that's settled by two limits meeting shows both" {
  tab = open_tab("/")
  ask(tab, "AB ABC C")
  tab.click("Pairs")
  tab.click("Cora and Dunstan: exactly 1 stick")
  tab.click(css(".verdict button"))
  expect tab.texts(css(".sum p"))
    == ["At least 1 between Cora and Dunstan Why?", "At most 1 between Cora and Dunstan Why?"]
  tab.click(css(".sum li:first-child button"))
  expect tab.texts(css(".sum b")) == ["+3", "−2", "1"]
  expect tab.texts(css(".evidence small")) == ["No. 1", "No. 2"]
}
