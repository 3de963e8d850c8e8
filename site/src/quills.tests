// What a game by hand earns.
import test_tabs { BrowserTab, css }
import ./helpers { little_tally_web, winning_porches, winning_sums }
import ./steps { ask, by_hand_switch, draw, hand_in_proved, hand_over, kept, open_by_hand, start_over, won, write }

with test_tabs

fn begin_again(tab: BrowserTab) {
  start_over(tab)
  tab.click(by_hand_switch)
  ask(tab, winning_porches)
}

test "a web that the player's own sums prove earns a quill, which is kept" {
  set_time_limit(180s)
  tab = open_by_hand("4-8", "A B AB")
  write(tab, winning_sums[0])
  ask(tab, "C D")
  for at, settled_before in [1, 2, 4, 5] {
    expect tab.is_visible("{settled_before} of 6 pairs settled")
    write(tab, winning_sums[at + 1])
  }

  expect kept(tab).is_empty()
  hand_in_proved(tab)
  expect tab.has_text(css(".bill"), "You spent 5 pence, on 5 counts.") and won(tab) == (3, 1)
  expect (tab.copied() else "").starts_with(
    "I untangled the debts of Little Tally for 5 pence, and earned a quill for proving it all by hand."
  )
  tab.reload()
  tab.click("See the reckoning")
  expect won(tab) == (3, 1) and kept(tab) == [("Little Tally", 3, 1)]
  start_over(tab)
  tab.reload()
  expect kept(tab) == [("Little Tally", 3, 1)] and tab.count(css(".sums li")) == 0
}

test "a web with no sums is a guess, and neither that nor a game that's handed over earns a quill" {
  set_time_limit(180s)
  tab = open_by_hand("4-8", winning_porches)
  for stars in [3, 0] {
    draw(tab, little_tally_web)
    tab.click("Hand it in")
    expect tab.has_text(css("dialog"), "Your sums haven’t proved all of it.")
    tab.click("Risk it")
    expect tab.has_text(css(".bill"), "or by your own sums. In this game, 0 of 6 pairs are settled")
      == (stars == 0)
    expect won(tab) == (stars, 0)
    begin_again(tab)
  }

  hand_over(tab)
  hand_in_proved(tab)
  expect won(tab) == (3, 0) and kept(tab) == [("Little Tally", 3, 0)]
}

test "following hints proves the whole web, but earns no quill" {
  set_time_limit(180s)
  tab = open_by_hand("4-8", "A B AB")
  while tab.is_enabled("Hint") {
    tab.click("Hint")
    tab.click(if tab.count(css(".summing")) == 1 { "Write it down" } else { "Ask the clerk" })
  }

  hand_in_proved(tab)
  expect won(tab) == (1, 0) and kept(tab) == [("Little Tally", 1, 0)]
}
