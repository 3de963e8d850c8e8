// What the page does with a game by hand that's reloaded, edited, or played in two tabs.
import test_tabs { BrowserTab, css, open_blank_tab, open_tab, wait }
import ./helpers { notchley }
import ./puzzle { first_puzzle }
import ./steps {
  ask, at_the_same_instant, by_hand_switch, choose_sum, hand_over, kept, key_for, open_by_hand,
  purse, saved_text, start_over, write,
}

with test_tabs

fn expect_by_hand(tab: BrowserTab, sums: Int) {
  expect tab.is_visible("Make a sum") and tab.count(css(".sums li")) == sums
  expect tab.is_visible("{sums} of 6 pairs settled")
  expect tab.count(css("#web .bundle")) == sums and tab.count(css(".debts li")) == sums
}

test "a sum is there after a reload and in a second tab, and settles nothing once it's edited" {
  set_time_limit(120s)
  open_by_hand("5-5", "A").close()
  tab = open_by_hand("4-8", "A B AB")
  write(tab, [1, 1, -1])
  tab.reload()
  other = open_tab("/")
  for one in [tab, other] { expect_by_hand(one, 1) }
  (text, elsewhere) = (saved_text(tab, first_puzzle) else "", saved_text(tab, notchley))
  expect text.contains("[[1,1,-1]]")
  for edited in ["[[1,1,0,-1]]", "[[1,1,0]]"] {
    tab.store(:local, key_for(first_puzzle), text.replace("[[1,1,-1]]", edited))
    wait(1s)
    tab.reload()
    for one in [tab, other] { expect_by_hand(one, 0) }
    expect purse(tab) == "3 pence" and saved_text(tab, notchley) == elsewhere
  }
}

test "a save from the last release opens with its game, stars and try, and no quill" {
  tab = open_blank_tab()
  text = `{"moves":{"porches":[1,2,3],"drawn":[],"hints":[3],"wrong_webs":0,"is_solved":false},`
    + `"best_stars":2,"is_later_try":true}`
  tab.store(:local, key_for(first_puzzle), text)
  tab.visit("/")
  expect tab.is_visible("1 of 6 pairs settled") and tab.count(css(".keeper")) == 0
  tab.click("Hint")
  expect purse(tab) == "4 pence" and saved_text(tab, first_puzzle) == text
  expect kept(tab) == [("Little Tally", 2, 0)]
}

type Move = switch | write | hand_over

test "a tab that has fallen behind doesn't switch, write or hand over a game that it hasn't seen" {
  set_time_limit(120s)
  move = each(Move.all)
  tab = if move == :switch { open_tab("/") } else { open_by_hand("4-8", "A B AB") }
  newer = `{"moves":{"porches":[4,8],"drawn":[],"hints":[],"wrong_webs":0,"is_solved":false,`
    + `"by_hand":{"sums":[]}}}`
  tab.store(:local, key_for(first_puzzle), newer, is_heard: false)
  match move {
    :switch => tab.click(by_hand_switch)
    :write => write(tab, [1, 1, -1])
    :hand_over => hand_over(tab)
  }

  expect tab.is_visible("This game has changed in another tab, so your move wasn’t made.")
  expect saved_text(tab, first_puzzle) == newer and tab.count(css(".summing")) == 0
  expect_by_hand(tab, 0)
}

test "a sum that two tabs are both making is written once, and closes in the other" {
  set_time_limit(120s)
  (tab, other) = (open_by_hand("4-8", "A B AB"), open_tab("/"))
  for one in [tab, other] { choose_sum(one, [1, 1, -1]) }
  tab.click("Write it down")
  wait(1s)
  expect other.count(css(".summing")) == 0
  for one in [tab, other] { expect_by_hand(one, 1) }
}

test "two tabs in different villages each keep a sum that they write at the same instant" {
  set_time_limit(120s)
  (tab, other) = (open_by_hand("4-8", "A B AB"), open_by_hand("4-85", "A B AB"))
  for one in [tab, other] { choose_sum(one, [1, 1, -1]) }
  at_the_same_instant(other, () => tab.click("Write it down"), () => other.click("Write it down"))
  for one in [tab, other] {
    one.reload()
    expect_by_hand(one, 1)
  }
}

test "a sum that's half made is dropped when another tab starts over" {
  set_time_limit(120s)
  (tab, other) = (open_by_hand("4-8", "A B AB"), open_tab("/"))
  choose_sum(tab, [1, 1, -1])
  start_over(other)
  other.click(by_hand_switch)
  ask(other, "C")
  wait(1s)
  tab.click("Make a sum")
  expect tab.texts(css(".summing .times")) == ["0"]
}
