// How long the page goes on remarking on what has just happened.
import test_tabs { css, open_tab }
import ./steps { ask, draw, on_porch, open_by_hand, purse, risk, status }

with test_tabs

test "what the latest count settled is said whenever its rooms are set, until a reload" {
  tab = open_tab("/")
  ask(tab, "A B AB")
  tab.click("Draw what’s proved")
  expect status(tab) == "Count 3: 2 sticks across the doorway. That settles 1 pair."
  tab.click("Bram on the porch")
  expect status(tab) == "Count 1: 3 sticks across the doorway."
  tab.click("Bram on the porch")
  expect status(tab) == "Count 3: 2 sticks across the doorway. That settles 1 pair."
  tab.reload()
  for name in ["Ada", "Bram"] { tab.click("{name} on the porch") }
  expect status(tab) == "Count 3: 2 sticks across the doorway."
}

test "the answer to a wrong web follows the drawing whenever that doesn't fit it, until a reload" {
  set_time_limit(120s)
  tab = open_tab("/")
  ask(tab, "A")
  risk(tab, "AB AC AD")
  expect purse(tab) == "4 pence" and on_porch(tab) == ["Bram"]
  expect status(tab) == "Not quite. He counts 3 sticks across this doorway, and your web has 1."
  draw(tab, "BD")
  expect status(tab) == "Not quite. He counts 3 sticks across this doorway, and your web has 2."
  draw(tab, "BC")
  expect status(tab) == "Count 2: 3 sticks across the doorway."
  tab.click("Undo")
  expect status(tab) == "Not quite. He counts 3 sticks across this doorway, and your web has 2."
  tab.reload()
  tab.click("Bram on the porch")
  expect status(tab) == "Count 2: 3 sticks across the doorway."
}

test "a “No more” that's been pressed keeps its place in the row, until somebody moves" {
  tab = open_by_hand("6-3", "B D")
  tab.click("No more for Bram")
  expect tab.texts(css(".offers > *")) == ["Bram is done", "No more for Dunstan"]
  expect status(tab) == "Your sum settles 5 pairs at none."
  tab.click("No more for Dunstan")
  expect tab.texts(css(".offers > *")) == ["Bram is done", "Dunstan is done"]
  expect status(tab) == "Your sum settles 4 pairs at none."
  tab.click("Ada on the porch")
  expect tab.count(css(".finishing")) == 0
  expect status(tab) == "For a penny, he’ll count the sticks across the doorway."
}
