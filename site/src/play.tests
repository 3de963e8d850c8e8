import test_tabs { BrowserTab, css, open_blank_tab, open_tab, wait }
import ./helpers { notchley }
import ./saves { Moves, Visit }
import ./steps {
  at_the_same_instant, draw, key_for, plant, purse, risk, saved_text, spent_in, strokes,
}

with test_tabs

test "a reload keeps the counts, the drawing and the bill" {
  tab = open_tab("/")
  tab.click("Hint")
  tab.reload()
  expect purse(tab) == "1 penny"
  steps.ask(tab, "A B AB")
  draw(tab, "AB CD BC")
  tab.click("Undo")
  tab.reload()
  expect purse(tab) == "4 pence"
  expect strokes(tab, "AB", "proved") == 1 and strokes(tab, "CD", "guessed") == 1
  expect strokes(tab, "BC", "guessed") == 0
}

test "a link opens its village, and a bad one goes back to the last" {
  tab = open_tab("/?village=7-123")
  expect tab.count(css(".villager")) == 7
  steps.ask(tab, "G")
  tab.visit("/?village=99-1")
  expect tab.address().ends_with("?village=7-123")
  expect purse(tab) == "1 penny"
}

test "two tabs in one village keep in step, and leave another village alone" {
  (one, two, other) = (open_tab("/"), open_tab("/"), open_tab("/?village=5-5"))
  steps.ask(other, "E")
  draw(one, "AB")
  wait(1s)
  steps.ask(two, "A B")
  draw(two, "CD")
  wait(1s)
  expect purse(one) == "2 pence" and one.count(css("#web .guessed")) == 2
  expect one.is_disabled("Undo")
  other.reload()
  expect purse(other) == "1 penny"
}

test "saved text that can't be read starts a fresh game" {
  tab = open_tab("/")
  tab.store(:local, "sticks-across-the-room", "\{\"visits\": 7")
  tab.reload()
  steps.ask(tab, "A")
  expect tab.texts(css(".speech")) == ["3"]
}

// The text is as the first release wrote it, and the village is dealt by the page's own script.
test "an old save of the largest village opens with the same counts, bill and debts" {
  set_time_limit(120s)
  drawn = "01 08 14 15 16 25 25 34 45 45 46 56".words()
    .list()
    .map(stick => `{"debtor":` + stick[..1] + `,"creditor":` + stick[1..] + "}")
  moves = `{"porches":[1,32,48,515],"drawn":[`
    + drawn.join(",")
    + `],"hints":[1],"wrong_webs":1,"is_solved":true}`
  tab = open_blank_tab()
  tab.store(
    :local,
    "sticks-across-the-room",
    `{"visits":{"10-999999":{"moves":` + moves + `,"best_stars":3}},"latest":"10-999999"}`,
  )
  tab.visit("/")
  tab.click("Counts")
  expect tab.texts(css(".ledger .fits")) == ["4 ✓", "7 ✓", "6 ✓", "2 ✓"]
  tab.click("See the reckoning")
  expect tab.has_text(css(".bill"), "You spent 7 pence, on 3 counts, 1 hint and 1 wrong web.")
  initials = tab.texts(css(".gossip .name")).map(name => name[..1])
  expect initials.chunks(2).map(pair => pair.join("")).join(" ")
    == "AB BE BG CF ED EF EG FB FC FE GF IA"
}

test "two tabs that are both handing in the same wrong web pay for it once" {
  tabs = [open_tab("/"), open_tab("/")]
  draw(tabs[0], "AB")
  wait(1s)
  for tab in tabs { tab.click("Hand it in") }
  for tab in tabs { tab.click("Risk it") }
  wait(1s)
  for tab in tabs { expect purse(tab) == "3 pence" }
  tabs[1].reload()
  expect purse(tabs[1]) == "3 pence"
}

test "a Why? closes when another tab starts over, and doesn't come back with another note" {
  (one, two) = (open_tab("/"), open_tab("/"))
  steps.ask(one, "A")
  one.click(css(".totals button"))
  expect one.count(css(".why-dialog")) == 1
  steps.start_over(two)
  steps.ask(two, "C")
  wait(1s)
  expect one.count(css(".why-dialog")) == 0
  expect one.texts(css(".totals .claim")) == ["1 stick between Cora and Ada Bram Dunstan"]
}

fn stored(tab: BrowserTab, puzzle: Puzzle) -> Visit {
  Visit.read(saved_text(tab, puzzle) else "") else panic("the page has saved")
}

test "a tab that has fallen behind doesn't save over the counts that it missed" {
  tab = open_tab("/")
  steps.ask(tab, "A")
  plant(tab, first_puzzle, Visit { moves: Moves { porches: [1, 2, 3] } }, is_heard: false)
  draw(tab, "CD")
  tab.reload()
  expect purse(tab) == "3 pence"
}

test "a move stays on the screen when the tab had missed a save in another village" {
  tab = open_tab("/")
  plant(tab, notchley, Visit { moves: Moves { porches: [1] } }, is_heard: false)
  steps.ask(tab, "A")
  expect purse(tab) == "1 penny" and tab.texts(css(".speech")) == ["3"]
}

type Move = ask | hint | draw | rub_out | undo | draw_proved | hand_in | start_over

// A game in which the move can be made, and would change what's saved.
fn ready_for(move: Move, browser: Str) -> BrowserTab {
  tab = open_tab("/", browser: browser)
  for key in ["a", "q", "b", "q", "x", "c"] { tab.press(key) }
  draw(tab, if move == :draw_proved { "AC" } else { "AB AC AD" })
  tab
}

fn make(tab: BrowserTab, move: Move) {
  match move {
    :ask => tab.click("Ask the clerk")
    :hint => tab.click("Hint")
    :draw => tab.click("Draw a stick")
    :rub_out => tab.click("Rub out a stick")
    :undo => tab.click("Undo")
    :draw_proved => tab.click("Draw what’s proved")
    :hand_in => risk(tab)
    :start_over => steps.start_over(tab)
  }
}

fn expect_same_after_reload(tab: BrowserTab) {
  shown = [".purse b", ".remainder", ".hand-in p", ".progress"]
  before = shown.map(part => tab.texts(css(part)))
  tab.reload()
  expect shown.map(part => tab.texts(css(part))) == before
}

test "no move erases a game that the tab hasn't seen" {
  set_time_limit(120s)
  web = first_puzzle.deal().sticks
  newer = each(Moves { porches: [1, 3, 8] }, Moves { drawn: web, is_solved: true })
  move = each(Move.all)
  tab = ready_for(move, "behind")
  plant(tab, first_puzzle, Visit { moves: newer }, is_heard: false)
  make(tab, move)
  expect stored(tab, first_puzzle).moves == newer
  expect tab.is_visible("This game has changed in another tab, so your move wasn’t made.")
  expect_same_after_reload(tab)
}

test "every move does the same, whether or not the tab missed a save in another village" {
  set_time_limit(120s)
  (move, elsewhere) = (each(Move.all), notchley)
  (tab, alone) = (ready_for(move, "behind"), ready_for(move, "alone"))
  before = stored(tab, first_puzzle)
  plant(tab, elsewhere, Visit { moves: Moves { porches: [1] } }, is_heard: false)
  make(tab, move)
  make(alone, move)
  expect tab.screen() == alone.screen()
  expect stored(tab, first_puzzle) == stored(alone, first_puzzle)
  expect stored(tab, first_puzzle) != before
  expect stored(tab, elsewhere).moves.porches == [1]
}

test "no move undoes, or is undone by, one that's made at the same instant in another village" {
  set_time_limit(120s)
  move = each(Move.all)
  (tab, other) = (ready_for(move, "both"), open_tab("/?village=6-123", browser: "both"))
  if each(true, false) {
    at_the_same_instant(other, () => make(tab, move), () => other.click("Hint"))
  } else {
    at_the_same_instant(tab, () => other.click("Hint"), () => make(tab, move))
  }

  alone = ready_for(move, "alone")
  make(alone, move)
  for reloaded in [tab, alone] { reloaded.reload() }
  expect tab.screen() == alone.screen() and spent_in(other, "6-123") == "1 penny"
}

test "a game goes on, and is saved again, if its saved text is spoiled meanwhile" {
  tab = open_tab("/")
  steps.ask(tab, "A B")
  tab.store(:local, key_for(first_puzzle), "spoiled", is_heard: each(true, false))
  steps.ask(tab, "C")
  tab.reload()
  expect purse(tab) == "3 pence"
}

test "a game goes on while it can't be saved, and is all saved once it can be" {
  tab = open_tab("/")
  tab.set_storage_full(true)
  steps.ask(tab, "A B")
  expect purse(tab) == "2 pence"
  expect tab.is_visible("Your changes couldn't be saved on this device.")
  tab.set_storage_full(false)
  steps.ask(tab, "C")
  wait(1s)
  expect not tab.is_visible("Your changes couldn't be saved on this device.")
  tab.reload()
  expect purse(tab) == "3 pence"
}
