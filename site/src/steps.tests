// Steps that the page tests share. The first village's sticks are AB, AB, AD, BD and CD.
import json
import test_tabs { BrowserTab, css, open_blank_tab }
import ./cast { name_of }
import ./helpers { group, villager }
import ./puzzle { Puzzle }
import ./saves { Moves, Saves }

// Opens a saved game that has these counts, which is quicker than clicking through a long one.
pub fn resume(puzzle: Puzzle, porches: Str) -> BrowserTab {
  var saves = Saves {}
  moves = Moves { porches: porches.words().list().map(porch => group(porch).bits) }
  expect saves.keep(puzzle, Moves {}, moves, 0)
  tab = open_blank_tab()
  tab.store(:local, "sticks-across-the-room", json.encode(saves))
  tab.visit("/?village={puzzle.code()}")
  tab
}

// Asks for a count of each word of `porches`, which has the initials of those to send outside.
pub fn ask(tab: BrowserTab, porches: Str) {
  for porch in porches.words() {
    if not tab.is_disabled("Everyone in") { tab.click("Everyone in") }
    for initial in porch.bytes { tab.click("{name_of(villager(initial))} on the porch") }
    tab.click("Ask the clerk")
  }
}

// Draws a stick for each word of `debts`.
pub fn draw(tab: BrowserTab, debts: Str) {
  for debt in debts.words() {
    for initial in debt.bytes { tab.click("Draw from {name_of(villager(initial))}") }
  }
}

// How many sticks of a kind the web shows between a pair.
pub fn strokes(tab: BrowserTab, pair: Str, mark: Str) -> Int {
  tab.count(css("#web .bundle[data-pair={pair}] .{mark}"))
}
