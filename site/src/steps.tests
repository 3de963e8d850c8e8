// Steps that the page tests share. They have their own copies of the storage keys and the page's
// words, so that a change to either is noticed.
import json
import test_tabs { BrowserTab, css, open_blank_tab, open_tab }
import ./cast { name_of }
import ./helpers { saved_porches, villager }
import ./puzzle { Puzzle }
import ./saves { Moves, Visit }

pub fn key_for(puzzle: Puzzle) -> Text { "sticks-across-the-room/{puzzle.code()}" }

pub fn saved_text(tab: BrowserTab, puzzle: Puzzle) -> Text? { tab.stored(:local, key_for(puzzle)) }

// Saves a game as another tab would. If it isn't heard, this tab has fallen behind.
pub fn plant(tab: BrowserTab, puzzle: Puzzle, visit: Visit, is_heard: Bool = true) {
  tab.store(:local, key_for(puzzle), json.encode(visit), is_heard: is_heard)
}

// Opens a saved game that has these counts, which is quicker than clicking through a long one.
// `moves` has the rest of the game, and `tab` can be one that's set up as some other device.
pub fn resume(
  puzzle: Puzzle,
  porches: Str,
  moves: Moves = Moves {},
  tab: BrowserTab? = none,
) -> BrowserTab {
  opened = tab else open_blank_tab()
  plant(opened, puzzle, Visit { moves: Moves { ..moves, porches: saved_porches(porches) } })
  opened.visit("/?village={puzzle.code()}")
  opened
}

// A blank tab on a touch screen that's 700 high.
pub fn touch_screen(width: Int) -> BrowserTab {
  tab = open_blank_tab()
  tab.add_touch_screen()
  tab.resize(width, 700)
  tab
}

// Asks for a count of each word of `porches`, which has the initials of those to send outside.
pub fn ask(tab: BrowserTab, porches: Str) {
  for porch in porches.words() {
    if not tab.is_disabled("Everyone in") { tab.click("Everyone in") }
    for initial in porch.bytes { tab.click("{name_of(villager(initial))} on the porch") }
    tab.click("Ask the clerk")
  }
}

pub const by_hand_switch = "Keep the notebook by hand"

// Begins a game by hand in the village that has this code, with these counts.
pub fn open_by_hand(code: Str, porches: Str) -> BrowserTab {
  tab = open_tab("/?village={code}")
  tab.click(by_hand_switch)
  ask(tab, porches)
  tab
}

// Opens a new sum, and takes each count so many times.
pub fn choose_sum(tab: BrowserTab, times: [Int]) {
  if tab.count(css(".summing")) == 0 { tab.click("Make a sum") }
  tab.click("Clear")
  for at, often in times {
    for _ in 0..often.abs() {
      tab.click(if often > 0 { "Add count {at + 1}" } else { "Take away count {at + 1}" })
    }
  }
}

pub fn write(tab: BrowserTab, times: [Int]) {
  choose_sum(tab, times)
  tab.click("Write it down")
}

pub fn hand_over(tab: BrowserTab) {
  tab.click("Hand over to the notebook")
  tab.click("Hand it over")
}

// Draws a stick for each word of `debts`.
pub fn draw(tab: BrowserTab, debts: Str) {
  for debt in debts.words() {
    for initial in debt.bytes { tab.click("Draw from {name_of(villager(initial))}") }
  }
}

// How many sticks of a kind the web shows between a pair.
pub fn strokes(tab: BrowserTab, pair: Str, mark: Str) -> Int {
  tab.count(css("#web .bundle[data-pair={pair}] .{mark}"))
}

pub fn purse(tab: BrowserTab) -> Text { tab.texts(css(".purse b")).join("") }

// What the clerk's bar says, under the rooms.
pub fn status(tab: BrowserTab) -> Text { tab.texts(css(".counter p")).join("") }

pub fn on_porch(tab: BrowserTab) -> List<Text> {
  tab.texts(css(".villager[aria-pressed=true] .name"))
}

// What the purse shows once the tab has opened the village that has this code.
pub fn spent_in(tab: BrowserTab, code: Str) -> Text {
  tab.visit("/?village={code}")
  purse(tab)
}

// Draws what's proved, and hands the web in, which must need no question.
pub fn hand_in_proved(tab: BrowserTab) {
  tab.click("Draw what’s proved")
  tab.click("Hand it in")
  expect tab.count(css("dialog.confirm")) == 0
}

// Draws these debts, and hands the web in as a guess.
pub fn risk(tab: BrowserTab, debts: Str = "") {
  draw(tab, debts)
  tab.click("Hand it in")
  tab.click("Risk it")
}

// Opens the question that comes before starting over.
pub fn ask_to_start_over(tab: BrowserTab) {
  tab.click(css("button.village"))
  tab.click("Start this village over")
}

pub fn start_over(tab: BrowserTab) {
  ask_to_start_over(tab)
  tab.click("Start over")
}

// How many stars and quills a part of the page shows.
pub fn honors_in(tab: BrowserTab, part: Str) -> (Int, Int) {
  (tab.count(css("{part} .earned")), tab.count(css("{part} .quill")))
}

// The stars and quills in the open reckoning, which it closes. Its challenge has to agree.
pub fn won(tab: BrowserTab) -> (Int, Int) {
  (stars, quills) = honors_in(tab, ".reckoning")
  tab.click("Challenge a friend")
  expect (tab.copied() else "").contains("quill") == (quills == 1)
  tab.click("Look at the web")
  (stars, quills)
}

// The title, stars and quills of each village on the road whose card has any.
pub fn kept(tab: BrowserTab) -> List<(Text, Int, Int)> {
  tab.click(css("button.village"))
  card = ".cards:first-of-type .stop"
  titles = tab.texts(css("{card} b"))
  cards = tab.texts(css("{card}:has(.earned, .quill) b")).map(title => {
    at = titles.find(title) else panic("{title} has a card")
    (stars, quills) = honors_in(tab, "{card}:nth-child({at + 1})")
    (title, stars, quills)
  })

  tab.click("Close")
  cards
}

// The page shows a game by hand in which each of so many sums has proved one debt.
pub fn expect_by_hand(tab: BrowserTab, sums: Int) {
  expect tab.is_visible("Make a sum") and tab.count(css(".sums li")) == sums
  expect tab.is_visible("{sums} of 6 pairs settled")
  expect tab.count(css("#web .bundle")) == sums and tab.count(css(".debts li")) == sums
}

// The clerk's answers on the Counts page, from the first.
pub fn counts(tab: BrowserTab) -> List<Text> {
  tab.click("Counts")
  tab.texts(css(".ledger td:nth-child(3)")).reversed()
}

pub fn warnings(tab: BrowserTab) -> List<Text> {
  tab.texts(css("[data-kind=warning]")).map(toast => toast.replace(" ×", ""))
}
