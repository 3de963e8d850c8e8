// What the page does with a game by hand that's reloaded, edited, or played in two tabs.
import test_tabs { css, open_blank_tab, open_tab, wait }
import ./helpers { notchley }
import ./puzzle { first_puzzle }
import ./steps { expect_by_hand, kept, key_for, open_by_hand, purse, saved_text, write }

with test_tabs

test "a sum is there after a reload and in a second tab, and settles nothing once it's edited" {
  set_time_limit(120s)
  open_by_hand("5-5", "A").close()
  tab = open_by_hand("4-8", "A B AB")
  write(tab, [1, 1, -1])
  tab.reload()
  other = open_tab("/")
  for one in [tab, other] { expect_by_hand(one, 1) }
  (text, elsewhere) = (saved_text(tab, first_puzzle) else "", saved_text(tab, notchley))
  expect text.contains("[[1,1,-1]]")
  for edited in ["[[1,1,0,-1]]", "[[1,1,0]]"] {
    tab.store(:local, key_for(first_puzzle), text.replace("[[1,1,-1]]", edited))
    wait(1s)
    tab.reload()
    for one in [tab, other] { expect_by_hand(one, 0) }
    expect purse(tab) == "3 pence" and saved_text(tab, notchley) == elsewhere
  }
}

test "a save from the last release opens with its game, stars and try, and no quill" {
  tab = open_blank_tab()
  text = `{"moves":{"porches":[1,2,3],"drawn":[],"hints":[3],"wrong_webs":0,"is_solved":false},`
    + `"best_stars":2,"is_later_try":true}`
  tab.store(:local, key_for(first_puzzle), text)
  tab.visit("/")
  expect tab.is_visible("1 of 6 pairs settled") and tab.count(css(".keeper")) == 0
  tab.click("Hint")
  expect purse(tab) == "4 pence" and saved_text(tab, first_puzzle) == text
  expect kept(tab) == [("Little Tally", 2, 0)]
}
