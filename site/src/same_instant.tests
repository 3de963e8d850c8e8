// Two tabs that save at the same instant.
import test_tabs { BrowserTab, open_tab }
import ./every_move { Move, make, ready_for }
import ./steps { choose_sum, counts, expect_by_hand, open_by_hand, spent_in }

with test_tabs

fn snapshot(tab: BrowserTab) -> Map<Text, Text?> {
  Map.of(tab.stored_keys(:local), key => (key, tab.stored(:local, key)))
}

// A browser has no lock on its storage. So both moves see it as it was before either, and then the
// first one's writes land on top of the second's.
fn at_the_same_instant(tab: BrowserTab, first: fn(), second: fn()) {
  before = snapshot(tab)
  first()
  written = snapshot(tab).filter((key, text) => (before.get(key) else none) != text)
  for key, _ in written {
    tab.store(:local, key, before.get(key) else none, is_heard: false)
  }

  second()
  for key, text in written { tab.store(:local, key, text) }
}

test "two tabs in different villages each keep a count that they make at the same instant" {
  (one, two) = (open_tab("/?village=4-8"), open_tab("/?village=6-123"))
  for tab in [one, two] { tab.press("a") }
  at_the_same_instant(two, () => one.press("q"), () => two.press("q"))
  for tab in [one, two] {
    tab.reload()
    expect counts(tab) == ["3"]
  }
}

test "two tabs in different villages each keep a sum that they write at the same instant" {
  set_time_limit(120s)
  (tab, other) = (open_by_hand("4-8", "A B AB"), open_by_hand("4-85", "A B AB"))
  for one in [tab, other] { choose_sum(one, [1, 1, -1]) }
  at_the_same_instant(other, () => tab.click("Write it down"), () => other.click("Write it down"))
  for one in [tab, other] {
    one.reload()
    expect_by_hand(one, 1)
  }
}

test "no move undoes, or is undone by, one that's made at the same instant in another village" {
  set_time_limit(120s)
  move = each(Move.all)
  (tab, other) = (ready_for(move, "both"), open_tab("/?village=6-123", browser: "both"))
  if each(true, false) {
    at_the_same_instant(other, () => make(tab, move), () => other.click("Hint"))
  } else {
    at_the_same_instant(tab, () => other.click("Hint"), () => make(tab, move))
  }

  alone = ready_for(move, "alone")
  make(alone, move)
  for reloaded in [tab, alone] { reloaded.reload() }
  expect tab.screen() == alone.screen() and spent_in(other, "6-123") == "1 penny"
}
