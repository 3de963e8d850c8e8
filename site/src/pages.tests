import test_tabs { css, open_tab }
import ./helpers { great_reckoning }
import ./steps { ask, draw, hand_over, on_porch, open_by_hand, resume, status, write }

with test_tabs

test "the findings give the totals of smaller groups, and the counts behind each" {
  tab = open_tab("/")
  ask(tab, "A B")
  expect tab.count(css(".debts li")) == 0
  ask(tab, "AB")
  expect tab.texts(css(".debts .claim")) == ["2 sticks between Ada and Bram"]
  expect tab.texts(css(".totals .claim")).sorted()
    == ["1 stick between Ada and Cora Dunstan", "1 stick between Bram and Cora Dunstan"]
  expect tab.texts(css(".findings small")).all(text => text == "By counts 1, 2 and 3.")
  expect tab.texts(css(".progress")) == ["1 of 6 pairs settled"]
  expect tab.count(css(".debts .new")) == 1
  ask(tab, "C")
  expect tab.texts(css(".debts .claim")).has("2 sticks between Ada and Bram")
  expect tab.count(css(".debts .new")) == 0
}

test "the counts are listed beside what the drawing would give, and can be set up again" {
  tab = open_tab("/")
  tab.click("Counts")
  expect tab.is_visible("No counts yet.")
  ask(tab, "A AC")
  draw(tab, "AB AB AC")
  expect tab.texts(css(".ledger tbody td")) == ["2", "Ada Cora", "4", "2 ✗", "1", "Ada", "3", "3 ✓"]
  tab.click("Set the rooms as for count 1")
  expect on_porch(tab) == ["Ada"]
}

test "the grid shows each pair's limits, and chooses a pair to draw" {
  tab = open_tab("/")
  tab.click("Pairs")
  ask(tab, "A B AB")
  expect tab.texts(css(".square")) == ["2", "0–1", "0–1", "0–1", "0–1", "?"]
  expect tab.texts(css(".square.debt")) == ["2"] and tab.texts(css(".square.settled")) == ["2"]
  tab.click("Cora and Dunstan: not known")
  tab.click("Draw a stick")
  expect tab.count(css(".bundle[data-pair=CD] .guessed")) == 1
}

test "the notebook warns of a count that it can already work out" {
  tab = open_tab("/")
  ask(tab, "A B C AB AC D")
  tab.click("Ada on the porch")
  expect status(tab) == "Save your penny: by counts 1, 2, 3, 4, 5 and 6, he’ll say 4."
}

test "a pair's square is below one of their names, and level with the other" {
  tab = open_tab("/")
  tab.click("Pairs")
  square = tab.bounding_box("Bram and Dunstan: not known")
  bram = tab.bounding_box(css(".heading", text: "Bram"))
  dunstan = tab.bounding_box(css(".heading", text: "Dunstan"))
  expect square.x == bram.x
  expect square.y < dunstan.y + dunstan.height / 2 < square.y + square.height
}

test "a foreseen count cites only the counts that it follows from" {
  tab = open_tab("/?village=6-6")
  ask(tab, "F A B C AB AC BC")
  tab.click("Ada on the porch")
  expect status(tab) == "Save your penny: by counts 2, 3, 4, 5, 6 and 7, he’ll say 6."
}

// This village's sticks are CD, CD, CD and AD.
test "a total says how many of its sticks are pinned down, and not how many pairs" {
  tab = open_tab("/?village=4-0")
  ask(tab, "D CD")
  expect tab.texts(css(".debts .claim")) == ["3 to 4 sticks between Cora and Dunstan"]
  expect tab.has_text(css(".totals"), "By count 1. 3 already pinned down.")
}

test "six totals are shown, with a button for the rest" {
  set_time_limit(120s)
  tab = resume(great_reckoning, "A B C D E F")
  expect tab.count(css(".totals li")) == 6 and tab.count(css(".more")) == 0
  ask(tab, "G H")
  first = tab.texts(css(".totals .claim"))
  tab.click("Show 2 more")
  expect first.size == 6 and tab.texts(css(".totals .claim"))[..6] == first
  expect tab.count(css(".totals li")) == 8
  tab.click("Show fewer")
  expect tab.texts(css(".totals .claim")) == first
}

test "the proved debts come first on a phone, and beside the totals on a wide screen" {
  tab = open_tab("/")
  ask(tab, "A B AB")
  tab.resize(360, 700)
  expect tab.bounding_box(css(".debts")).y < tab.bounding_box(css(".totals")).y
  tab.resize(1280, 800)
  expect tab.bounding_box(css(".debts")).x > tab.bounding_box(css(".totals")).x
}

test "by hand, the findings are only the written sums, which stay after a handover" {
  set_time_limit(120s)
  tab = open_by_hand("4-8", "A B AB C D")
  expect tab.count(css(".findings li")) == 0
  write(tab, [1, 1, -1])
  write(tab, [0, 0, -1, 1, 1])
  sums: List<Text> = [
    "− count 3 + count 4 + count 5 Settles Cora–Dunstan at 1.Why?",
    "count 1 + count 2 − count 3 Settles Ada–Bram at 2.Why?",
  ]
  expect tab.texts(css(".sums li")) == sums and tab.count(css(".totals")) == 0
  expect tab.texts(css(".debts .claim"))
    == ["1 stick between Cora and Dunstan", "2 sticks between Ada and Bram"]
  hand_over(tab)
  expect tab.texts(css(".sums li")) == sums and tab.count(css(".debts li")) == 4
}
