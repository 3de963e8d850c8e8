// What the page does while there's no room to save.
import test_tabs { BrowserTab, css, open_tab, wait }
import ./helpers { notchley, notchley_web, winning_sums }
import ./puzzle { first_puzzle }
import ./steps { ask, hand_in_proved, honors_in, kept, key_for, open_by_hand, purse, risk, saved_text, spent_in, start_over, warnings, write }

with test_tabs

const unsaved = "Your changes couldn't be saved on this device."

test "a game goes on while it can't be saved, and is all saved once it can be" {
  tab = open_tab("/")
  tab.set_storage_full(true)
  ask(tab, "A B")
  expect purse(tab) == "2 pence"
  expect tab.is_visible(unsaved)
  tab.set_storage_full(false)
  ask(tab, "C")
  wait(1s)
  expect not tab.is_visible(unsaved)
  tab.reload()
  expect purse(tab) == "3 pence"
}

test "making room saves nothing by itself, but going to another village does" {
  tab = open_tab("/?village=5-5")
  tab.set_storage_full(true)
  ask(tab, "A")
  tab.set_storage_full(false)
  wait(1m)
  expect tab.is_visible(unsaved)
  tab.click(css("button.village"))
  tab.click(css(".stop b", text: "Hazel End"))
  wait(1s)
  expect not tab.is_visible(unsaved) and spent_in(tab, "5-5") == "1 penny"
}

fn dropped_in(title: Str) -> Text {
  "Another tab has played in {title}, so your unsaved moves there were dropped."
}

// Two tabs in Notchley, of which the first has won while storage was full.
fn with_unsaved_win() -> (BrowserTab, BrowserTab) {
  one = open_tab("/?village=5-5")
  ask(one, "A")
  two = open_tab("/?village=5-5")
  one.set_storage_full(true)
  risk(one, notchley_web)
  expect honors_in(one, ".reckoning") == (3, 0) and one.is_visible(unsaved)
  (one, two)
}

test "an unsaved win keeps its stars when another tab moves, and its tab says what was dropped" {
  set_time_limit(120s)
  (one, two) = with_unsaved_win()
  one.set_storage_full(false)
  ask(two, "C")
  wait(1m)
  expect warnings(one) == [dropped_in("Notchley")] and warnings(two).is_empty()
  expect not one.is_visible(unsaved)
  for _ in 0..2 {
    for tab in [one, two] {
      expect purse(tab) == "2 pence" and tab.is_disabled("Hand it in")
      expect kept(tab) == [("Notchley", 3, 0)]
    }

    for tab in [one, two] { tab.reload() }
  }
}

test "an unsaved quill is kept when another tab starts the village over" {
  set_time_limit(180s)
  one = open_by_hand("4-8", "A")
  two = open_tab("/")
  one.set_storage_full(true)
  ask(one, "B AB C D")
  for times in winning_sums { write(one, times) }
  hand_in_proved(one)
  expect honors_in(one, ".reckoning") == (3, 1)
  one.set_storage_full(false)
  start_over(two)
  wait(1s)
  expect warnings(one) == [dropped_in("Little Tally")]
  for _ in 0..2 {
    for tab in [one, two] {
      expect purse(tab) == "0 pence" and kept(tab) == [("Little Tally", 3, 1)]
    }

    expect (saved_text(one, first_puzzle) else "").contains(`"is_later_try":true`)
    for tab in [one, two] { tab.reload() }
  }
}

test "stars that there's still no room for keep their warning, even from the next village" {
  set_time_limit(120s)
  (one, two) = with_unsaved_win()
  one.click("On to Hazel End")

  // Another tab's game can fit where this one's doesn't. Only the first of them drops any moves.
  for porches in ["1,4", "1,4,8"] {
    one.store(:local, key_for(notchley), `{"moves":{"porches":[` + porches + "]}}")
    wait(1s)
    expect warnings(one) == [dropped_in("Notchley")] and one.is_visible(unsaved)
    expect kept(one) == [("Notchley", 3, 0)]
  }

  one.set_storage_full(false)
  one.click("Try again")
  expect not one.is_visible(unsaved) and spent_in(two, "5-5") == "3 pence"
  expect kept(two) == [("Notchley", 3, 0)]
}
