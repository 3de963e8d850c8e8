// What the page does with saved text that's old, damaged, or written by two tabs at once.
import test_tabs { BrowserTab, css, open_blank_tab, open_tab, wait }
import ./helpers { notchley, notchley_web, old_save, winning_sums }
import ./puzzle { first_puzzle }
import ./steps {
  ask, counts, hand_in_proved, honors_in, kept, key_for, open_by_hand, purse, risk, saved_text,
  spent_in, start_over, write,
}

with test_tabs

type Release = first | current

// A blank tab in a browser that has the games of `old_save`, as that release saves them.
fn with_three_games(release: Release) -> BrowserTab {
  blank = open_blank_tab()
  if release == :first {
    blank.store(:local, "sticks-across-the-room", old_save)
    return blank
  }

  tab = open_tab("/?village=5-5")
  risk(tab, notchley_web)
  for code in ["6-123", "4-8"] {
    tab.visit("/?village={code}")
    ask(tab, "A B AB")
  }

  tab.close()
  blank
}

// Replaces the first `part` of a village's game, wherever that's saved. Returns the damaged text.
fn damage(tab: BrowserTab, code: Str, part: Str, by: Str) -> Text {
  for key in tab.stored_keys(:local) {
    text = tab.stored(:local, key) else continue
    start = if key.ends_with(code) { 0 } else { text.find_bytes("\"{code}\":") else continue }
    damaged = text[..start] + text[start..].replace_first(part, by)
    tab.store(:local, key, damaged)
    return damaged
  }

  panic("{code} has been saved")
}

fn is_stored(tab: BrowserTab, text: Str) -> Bool {
  tab.stored_keys(:local).any(key => tab.stored(:local, key) == text)
}

fn warnings(tab: BrowserTab) -> List<Text> {
  tab.texts(css("[data-kind=warning]")).map(toast => toast.replace(" ×", ""))
}

const lost_6_123 = "The saved game in Village 6-123 couldn’t be read, so it starts afresh."

test "only the damaged village starts afresh, and the page says so once" {
  set_time_limit(120s)
  tab = with_three_games(each(Release.all))
  damaged = damage(tab, "6-123", `"porches":[`, `"porches":["x",`)
  expect spent_in(tab, "4-8") == "3 pence"
  expect warnings(tab) == [lost_6_123] and counts(tab) == ["3", "3", "2"]
  tab.reload()
  expect warnings(tab).is_empty()
  expect spent_in(tab, "5-5") == "0 pence" and kept(tab) == [("Notchley", 3, 0)]
  expect spent_in(tab, "6-123") == "0 pence" and warnings(tab).is_empty()
  ask(tab, "A")
  expect spent_in(tab, "6-123") == "1 penny" and is_stored(tab, damaged)
}

test "damage that hides a village's name is told without one" {
  tab = with_three_games(:first)
  damaged = damage(tab, "6-123", "6-123", "6x123")
  expect spent_in(tab, "4-8") == "3 pence"
  expect warnings(tab) == ["Some saved games couldn’t be read."]
  tab.reload()
  expect warnings(tab).is_empty() and is_stored(tab, damaged)
}

test "an old save opens whole where it left off, and never comes back over newer play" {
  set_time_limit(120s)
  tab = with_three_games(:first)
  tab.visit("/")
  expect tab.address().ends_with("?village=6-123")
  expect counts(tab) == ["3", "1", "4"] and warnings(tab).is_empty()
  expect spent_in(tab, "5-5") == "0 pence" and kept(tab) == [("Notchley", 3, 0)]
  expect spent_in(tab, "4-8") == "3 pence"
  ask(tab, "C")
  tab.reload()

  // A tab that still runs the first release can write its text again.
  tab.store(:local, "sticks-across-the-room", old_save)
  tab.visit("/")
  expect counts(tab) == ["3", "3", "2", "1"] and purse(tab) == "4 pence"
}

// All of 6-123's moves, which both releases write in the same way.
const moves_text =
  `{"moves":{"porches":[1,2,3],"drawn":[],"hints":[],"wrong_webs":0,"is_solved":false}`

test "whatever is typed over one village's game, the others keep their games and stars" (
  release: Release,
  at: u8,
  length: u8,
  typed: Text,
) {
  set_time_limit(180s)
  tab = with_three_games(:first)
  if release == :current { open_tab("/").close() }  // This is far quicker than playing the games.
  start = Int(at) % moves_text.size
  end = min(start + length, moves_text.size)
  _ = damage(tab, "6-123", moves_text, moves_text[..start] + typed + moves_text[end..])
  expect spent_in(tab, "4-8") == "3 pence"
  expect spent_in(tab, "5-5") == "0 pence" and kept(tab) == [("Notchley", 3, 0)]
}

const unsaved = "Your changes couldn't be saved on this device."

fn dropped_in(title: Str) -> Text {
  "Another tab has played in {title}, so your unsaved moves there were dropped."
}

// Two tabs in Notchley, of which the first has won while storage was full.
fn with_unsaved_win() -> (BrowserTab, BrowserTab) {
  one = open_tab("/?village=5-5")
  ask(one, "A")
  two = open_tab("/?village=5-5")
  one.set_storage_full(true)
  risk(one, notchley_web)
  expect honors_in(one, ".reckoning") == (3, 0) and one.is_visible(unsaved)
  (one, two)
}

test "an unsaved win keeps its stars when another tab moves, and its tab says what was dropped" {
  set_time_limit(120s)
  (one, two) = with_unsaved_win()
  one.set_storage_full(false)
  ask(two, "C")
  wait(1m)
  expect warnings(one) == [dropped_in("Notchley")] and warnings(two).is_empty()
  expect not one.is_visible(unsaved)
  for _ in 0..2 {
    for tab in [one, two] {
      expect purse(tab) == "2 pence" and tab.is_disabled("Hand it in")
      expect kept(tab) == [("Notchley", 3, 0)]
    }

    for tab in [one, two] { tab.reload() }
  }
}

test "an unsaved quill is kept when another tab starts the village over" {
  set_time_limit(180s)
  one = open_by_hand("4-8", "A")
  two = open_tab("/")
  one.set_storage_full(true)
  ask(one, "B AB C D")
  for times in winning_sums { write(one, times) }
  hand_in_proved(one)
  expect honors_in(one, ".reckoning") == (3, 1)
  one.set_storage_full(false)
  start_over(two)
  wait(1s)
  expect warnings(one) == [dropped_in("Little Tally")]
  for _ in 0..2 {
    for tab in [one, two] {
      expect purse(tab) == "0 pence" and kept(tab) == [("Little Tally", 3, 1)]
    }

    expect (saved_text(one, first_puzzle) else "").contains(`"is_later_try":true`)
    for tab in [one, two] { tab.reload() }
  }
}

test "stars that there's still no room for keep their warning, even from the next village" {
  set_time_limit(120s)
  (one, two) = with_unsaved_win()
  one.click("On to Hazel End")

  // Another tab's game can fit where this one's doesn't. Only the first of them drops any moves.
  for porches in ["1,4", "1,4,8"] {
    one.store(:local, key_for(notchley), `{"moves":{"porches":[` + porches + "]}}")
    wait(1s)
    expect warnings(one) == [dropped_in("Notchley")] and one.is_visible(unsaved)
    expect kept(one) == [("Notchley", 3, 0)]
  }

  one.set_storage_full(false)
  one.click("Try again")
  expect not one.is_visible(unsaved) and spent_in(two, "5-5") == "3 pence"
  expect kept(two) == [("Notchley", 3, 0)]
}
