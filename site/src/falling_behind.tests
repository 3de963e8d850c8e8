// A tab that makes a move before it has heard of another tab's save.
import test_tabs { BrowserTab, css, open_tab }
import ./every_move { Move, make, ready_for }
import ./helpers { notchley }
import ./puzzle { Puzzle, first_puzzle }
import ./saves { Moves, Visit }
import ./steps { ask, by_hand_switch, draw, expect_by_hand, hand_over, key_for, open_by_hand, plant, purse, saved_text, write }

with test_tabs

const dropped = "This game has changed in another tab, so your move wasn’t made."

fn stored(tab: BrowserTab, puzzle: Puzzle) -> Visit {
  Visit.read(saved_text(tab, puzzle) else "") else panic("the page has saved")
}

test "a tab that has fallen behind doesn't save over the counts that it missed" {
  tab = open_tab("/")
  ask(tab, "A")
  plant(tab, first_puzzle, Visit { moves: Moves { porches: [1, 2, 3] } }, is_heard: false)
  draw(tab, "CD")
  tab.reload()
  expect purse(tab) == "3 pence"
}

test "a move stays on the screen when the tab had missed a save in another village" {
  tab = open_tab("/")
  plant(tab, notchley, Visit { moves: Moves { porches: [1] } }, is_heard: false)
  ask(tab, "A")
  expect purse(tab) == "1 penny" and tab.texts(css(".speech")) == ["3"]
}

fn expect_same_after_reload(tab: BrowserTab) {
  shown = [".purse b", ".remainder", ".hand-in p", ".progress"]
  before = shown.map(part => tab.texts(css(part)))
  tab.reload()
  expect shown.map(part => tab.texts(css(part))) == before
}

test "no move erases a game that the tab hasn't seen" {
  set_time_limit(120s)
  web = first_puzzle.deal().sticks
  newer = each(Moves { porches: [1, 3, 8] }, Moves { drawn: web, is_solved: true })
  move = each(Move.all)
  tab = ready_for(move, "behind")
  plant(tab, first_puzzle, Visit { moves: newer }, is_heard: false)
  make(tab, move)
  expect stored(tab, first_puzzle).moves == newer
  expect tab.is_visible(dropped)
  expect_same_after_reload(tab)
}

test "every move does the same, whether or not the tab missed a save in another village" {
  set_time_limit(120s)
  move = each(Move.all)
  (tab, alone) = (ready_for(move, "behind"), ready_for(move, "alone"))
  before = stored(tab, first_puzzle)
  plant(tab, notchley, Visit { moves: Moves { porches: [1] } }, is_heard: false)
  make(tab, move)
  make(alone, move)
  expect tab.screen() == alone.screen()
  expect stored(tab, first_puzzle) == stored(alone, first_puzzle)
  expect stored(tab, first_puzzle) != before
  expect stored(tab, notchley).moves.porches == [1]
}

type HandMove = switch | write | hand_over

test "a tab that has fallen behind doesn't switch, write or hand over a game that it hasn't seen" {
  set_time_limit(120s)
  move = each(HandMove.all)
  tab = if move == :switch { open_tab("/") } else { open_by_hand("4-8", "A B AB") }
  newer = `{"moves":{"porches":[4,8],"drawn":[],"hints":[],"wrong_webs":0,"is_solved":false,`
    + `"by_hand":{"sums":[]}}}`
  tab.store(:local, key_for(first_puzzle), newer, is_heard: false)
  match move {
    :switch => tab.click(by_hand_switch)
    :write => write(tab, [1, 1, -1])
    :hand_over => hand_over(tab)
  }

  expect tab.is_visible(dropped)
  expect saved_text(tab, first_puzzle) == newer and tab.count(css(".summing")) == 0
  expect_by_hand(tab, 0)
}

test "a tab that has fallen behind doesn't finish off a villager in a game that it hasn't seen" {
  tab = open_by_hand("5-5", "A D AD")
  write(tab, [1, 1, -1])
  tab.click("Draw what’s proved")
  newer = `{"moves":{"porches":[4],"by_hand":{"sums":[]}}}`
  tab.store(:local, key_for(notchley), newer, is_heard: false)
  tab.click("No more for Ada")
  expect tab.is_visible(dropped)
  expect saved_text(tab, notchley) == newer and tab.count(css(".finishing, .sums li")) == 0
}
