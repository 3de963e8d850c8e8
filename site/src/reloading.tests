// What's still there after a reload.
import test_tabs { open_tab, wait }
import ./helpers { notchley }
import ./puzzle { first_puzzle }
import ./steps { ask, draw, expect_by_hand, key_for, open_by_hand, purse, saved_text, strokes, write }

with test_tabs

test "a reload keeps the counts, the drawing and the bill" {
  tab = open_tab("/")
  tab.click("Hint")
  tab.reload()
  expect purse(tab) == "1 penny"
  ask(tab, "A B AB")
  draw(tab, "AB CD BC")
  tab.click("Undo")
  tab.reload()
  expect purse(tab) == "4 pence"
  expect strokes(tab, "AB", "proved") == 1 and strokes(tab, "CD", "guessed") == 1
  expect strokes(tab, "BC", "guessed") == 0
}

test "a sum is there after a reload and in a second tab, and settles nothing once it's edited" {
  set_time_limit(120s)
  open_by_hand("5-5", "A").close()
  tab = open_by_hand("4-8", "A B AB")
  write(tab, [1, 1, -1])
  tab.reload()
  other = open_tab("/")
  for one in [tab, other] { expect_by_hand(one, 1) }
  (text, elsewhere) = (saved_text(tab, first_puzzle) else "", saved_text(tab, notchley))
  expect text.contains("[[1,1,-1]]")
  for edited in ["[[1,1,0,-1]]", "[[1,1,0]]"] {
    tab.store(:local, key_for(first_puzzle), text.replace("[[1,1,-1]]", edited))
    wait(1s)
    tab.reload()
    for one in [tab, other] { expect_by_hand(one, 0) }
    expect purse(tab) == "3 pence" and saved_text(tab, notchley) == elsewhere
  }
}
