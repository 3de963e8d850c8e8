// What a village's first try and its later ones earn.
import test_tabs { BrowserTab, css, open_blank_tab, open_tab, wait }
import ./helpers { little_tally_web, notchley_web, winning_moves, winning_porches, winning_sums }
import ./puzzle { first_puzzle }
import ./saves { Moves, Visit }
import ./steps { ask, ask_to_start_over, by_hand_switch, draw, hand_in_proved, kept, plant, purse, risk, start_over, status, won, write }

with test_tabs

test "a web that's copied out from memory earns no stars, and one that's proved again does" {
  set_time_limit(120s)
  tab = open_tab("/?village=5-5")
  for _ in 0..8 {
    tab.click("Hint")
    tab.click("Ask the clerk")
  }

  hand_in_proved(tab)
  expect purse(tab) == "16 pence"
  expect won(tab) == (1, 0) and kept(tab) == [("Notchley", 1, 0)]
  start_over(tab)
  risk(tab, notchley_web)
  expect won(tab) == (0, 0) and kept(tab) == [("Notchley", 1, 0)]
  start_over(tab)
  ask(tab, "A B C D E BC BD AB")
  hand_in_proved(tab)
  expect tab.texts(css(".bill"))
    == ["You spent 8 pence, on 8 counts. That’s just what the innkeeper needs."]
  expect won(tab) == (3, 0) and kept(tab) == [("Notchley", 3, 0)]
}

test "starting over before any count or win doesn't use up the first try" {
  tab = open_tab("/")
  draw(tab, "AB")
  tab.click("Hint")
  start_over(tab)
  risk(tab, little_tally_web)
  expect won(tab) == (3, 0) and kept(tab) == [("Little Tally", 3, 0)]
}

test "one count uses up the first try for good, in every tab, but only in its own village" {
  set_time_limit(120s)
  (tab, other) = (open_tab("/"), open_tab("/"))
  ask(tab, "A")
  start_over(tab)
  tab.reload()
  start_over(tab)
  risk(other, little_tally_web)
  expect won(other) == (0, 0) and kept(other).is_empty()
  tab.visit("/?village=5-5")
  risk(tab, notchley_web)
  expect won(tab) == (3, 0) and kept(tab) == [("Notchley", 3, 0)]
}

fn is_warned(tab: BrowserTab) -> Bool {
  tab.has_text(css("dialog.confirm"), "guess earns no stars")
}

test "a later try's guess is warned of, and its pence aren't offered as a score" {
  set_time_limit(120s)
  tab = open_tab("/")
  ask(tab, "A")
  for _ in 0..2 {
    ask_to_start_over(tab)
    expect is_warned(tab)
    tab.click("Start over")
  }

  draw(tab, little_tally_web)
  tab.click("Hand it in")
  expect is_warned(tab)
  tab.click("Risk it")
  for _ in 0..2 {
    expect tab.attribute(css(".reckoning .stars"), "aria-label") == "0 of 3 stars"
    expect tab.texts(css(".bill")) == [
      "You spent 0 pence, on 0 counts. This guess earns no stars, since you’ve started the village over. To earn them, every pair has to be settled, by the notebook or by your own sums. In this game, 0 of 6 pairs are settled.",
    ]
    tab.click("Challenge a friend")
    copied = tab.copied() else ""
    expect copied.starts_with("I untangled the debts of Little Tally. Can you? http")
    tab.reload()
    tab.click("See the reckoning")
  }
}

test "a question has no warning on a first try, and is asked again if another tab uses that up" {
  set_time_limit(120s)
  (tab, other) = (open_tab("/"), open_tab("/"))
  answer = each("Risk it", "Start over")
  draw(tab, little_tally_web)
  if answer == "Risk it" { tab.click("Hand it in") } else { ask_to_start_over(tab) }
  expect not is_warned(tab)
  ask(other, "A")
  start_over(other)
  draw(other, little_tally_web)
  wait(1s)
  tab.click(answer)
  expect is_warned(tab) and other.count(css("#web .guessed")) == 5
  expect other.is_enabled("Hand it in")
}

const true_rule = "every pair has to be settled, by the notebook or by your own sums"

// Only the real web fits these counts, but the notebook makes nothing of them.
test "a later try is told the true rule, and how many pairs are settled" {
  set_time_limit(120s)
  tab = open_tab("/?village=5-5")
  ask(tab, "A")
  ask_to_start_over(tab)
  expect tab.has_text(css("dialog.confirm"), true_rule)
  tab.click("Start over")
  ask(tab, "AD AE DE AB BD AC")
  draw(tab, notchley_web)
  tab.click("Hand it in")
  for words in [true_rule, "0 of 10 pairs are settled"] {
    expect tab.has_text(css("dialog.confirm"), words)
  }

  tab.click("Risk it")
  for words in ["You spent 6 pence", true_rule, "0 of 10 pairs are settled"] {
    expect tab.has_text(css(".bill"), words)
  }

  expect won(tab) == (0, 0) and kept(tab).is_empty()
}

fn expect_true_rule(tab: BrowserTab, target: Str) {
  expect tab.has_text(css(target), true_rule)
  expect not tab.screen().contains("prove the whole web")
}

test "at each stage of a later try, by hand or not, the page's rule is the one the stars go by" {
  set_time_limit(120s)
  win = winning_moves(each(true, false))
  moves = Moves { ..win, porches: win.porches[..each(0..=5)], is_solved: false }
  tab = open_blank_tab()
  plant(tab, first_puzzle, Visit { moves, is_later_try: true })
  tab.visit("/")
  settled = 6 - tab.count(css(".thread"))
  progress = "{settled} of 6 pairs {if settled == 1 { "is" } else { "are" }} settled"
  tab.click("Hand it in")
  if settled < 6 {
    expect_true_rule(tab, "dialog.confirm")
    expect tab.has_text(css("dialog.confirm"), progress)
    tab.click("Risk it")
    expect_true_rule(tab, ".bill")
    expect tab.has_text(css(".bill"), progress)
  }

  expect (won(tab).0 > 0) == (settled == 6)
}

test "the help and the question about starting over give the same rule" {
  tab = open_tab("/")
  if each(true, false) { tab.click(by_hand_switch) }
  ask(tab, "A")
  tab.click("How to play")
  expect_true_rule(tab, ".help")
  tab.click("Close")
  ask_to_start_over(tab)
  expect_true_rule(tab, "dialog.confirm")
}

// What the question about starting over says, and then it's turned down.
fn start_over_question(tab: BrowserTab) -> Text {
  ask_to_start_over(tab)
  said = tab.texts(css("dialog.confirm p")).join("")
  for button in ["Cancel", "Close"] { tab.click(button) }
  said
}

test "a later try by hand earns stars and a quill, and the question about starting over keeps up" {
  set_time_limit(180s)
  tab = open_tab("/")
  expect start_over_question(tab)
    == "Your counts and your web here will be rubbed out. Any stars are kept."
  ask(tab, "A")
  start_over(tab)
  tab.click(by_hand_switch)
  ask(tab, winning_porches)
  for times in winning_sums { write(tab, times) }
  hand_in_proved(tab)
  expect won(tab) == (3, 1) and status(tab) == "The clerk has shut his book for the night."
  expect start_over_question(tab)
    == "Your counts, your sums and your web here will be rubbed out. Your quill and any stars are kept. From now on a guess earns no stars here. To earn them, {true_rule}."
}
