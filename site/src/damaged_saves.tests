// What the page does with saved text that's damaged.
import test_tabs { BrowserTab, css, open_blank_tab, open_tab, wait }
import ./helpers { notchley, notchley_web, old_save }
import ./puzzle { first_puzzle }
import ./steps { ask, counts, kept, key_for, purse, risk, saved_text, spent_in, start_over, warnings }

with test_tabs

type Release = first | current

// A blank tab in a browser that has the games of `old_save`, as that release saves them.
fn with_three_games(release: Release) -> BrowserTab {
  blank = open_blank_tab()
  if release == :first {
    blank.store(:local, "sticks-across-the-room", old_save)
    return blank
  }

  tab = open_tab("/?village=5-5")
  risk(tab, notchley_web)
  for code in ["6-123", "4-8"] {
    tab.visit("/?village={code}")
    ask(tab, "A B AB")
  }

  tab.close()
  blank
}

// Replaces the first `part` of a village's game, wherever that's saved. Returns the damaged text.
fn damage(tab: BrowserTab, code: Str, part: Str, by: Str) -> Text {
  for key in tab.stored_keys(:local) {
    text = tab.stored(:local, key) else continue
    start = if key.ends_with(code) { 0 } else { text.find_bytes("\"{code}\":") else continue }
    damaged = text[..start] + text[start..].replace_first(part, by)
    tab.store(:local, key, damaged)
    return damaged
  }

  panic("{code} has been saved")
}

fn is_stored(tab: BrowserTab, text: Str) -> Bool {
  tab.stored_keys(:local).any(key => tab.stored(:local, key) == text)
}

const lost_6_123 = "The saved game in Village 6-123 couldn’t be read, so it starts afresh."

test "only the damaged village starts afresh, and the page says so once" {
  set_time_limit(120s)
  tab = with_three_games(each(Release.all))
  damaged = damage(tab, "6-123", `"porches":[`, `"porches":["x",`)
  expect spent_in(tab, "4-8") == "3 pence"
  expect warnings(tab) == [lost_6_123] and counts(tab) == ["3", "3", "2"]
  tab.reload()
  expect warnings(tab).is_empty()
  expect spent_in(tab, "5-5") == "0 pence" and kept(tab) == [("Notchley", 3, 0)]
  expect spent_in(tab, "6-123") == "0 pence" and warnings(tab).is_empty()
  ask(tab, "A")
  expect spent_in(tab, "6-123") == "1 penny" and is_stored(tab, damaged)
}

test "damage that hides a village's name is told without one" {
  tab = with_three_games(:first)
  damaged = damage(tab, "6-123", "6-123", "6x123")
  expect spent_in(tab, "4-8") == "3 pence"
  expect warnings(tab) == ["Some saved games couldn’t be read."]
  tab.reload()
  expect warnings(tab).is_empty() and is_stored(tab, damaged)
}

// All of 6-123's moves, which both releases write in the same way.
const moves_text =
  `{"moves":{"porches":[1,2,3],"drawn":[],"hints":[],"wrong_webs":0,"is_solved":false}`

test "whatever is typed over one village's game, the others keep their games and stars" (
  release: Release,
  at: u8,
  length: u8,
  typed: Text,
) {
  set_time_limit(180s)
  tab = with_three_games(:first)
  if release == :current { open_tab("/").close() }  // This is far quicker than playing the games.
  start = Int(at) % moves_text.size
  end = min(start + length, moves_text.size)
  _ = damage(tab, "6-123", moves_text, moves_text[..start] + typed + moves_text[end..])
  expect spent_in(tab, "4-8") == "3 pence"
  expect spent_in(tab, "5-5") == "0 pence" and kept(tab) == [("Notchley", 3, 0)]
}

test "saved text that can't be read starts a fresh game" {
  tab = open_tab("/")
  tab.store(:local, "sticks-across-the-room", "\{\"visits\": 7")
  tab.reload()
  ask(tab, "A")
  expect tab.texts(css(".speech")) == ["3"]
}

test "a game goes on, and is saved again, if its saved text is spoiled meanwhile" {
  tab = open_tab("/")
  ask(tab, "A B")
  tab.store(:local, key_for(first_puzzle), "spoiled", is_heard: each(true, false))
  ask(tab, "C")
  tab.reload()
  expect purse(tab) == "3 pence"
}

test "when a second tab starts a damaged village afresh, the first gives back only its stars" {
  set_time_limit(120s)
  tab = open_tab("/?village=5-5")
  risk(tab, notchley_web)
  tab.click("Look at the web")
  start_over(tab)
  ask(tab, "A B")
  expect counts(tab) == ["1", "2"]
  tab.store(:local, key_for(notchley), (saved_text(tab, notchley) else "")[..30])
  other = open_tab("/?village=4-8")
  wait(1s)
  expect warnings(other) == ["The saved game in Notchley couldn’t be read, so it starts afresh."]
  for _ in 0..2 {
    expect tab.count(css(".toast")) == 0 and purse(tab) == "0 pence"
    expect kept(tab) == [("Notchley", 3, 0)]
    tab.reload()
  }
}
