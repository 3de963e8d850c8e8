import test_tabs { BrowserTab, css, open_blank_tab, open_tab }
import ./cast { initial_of }
import ./helpers { far_village, little_tally_web, notchley }
import ./saves { Moves, Visit }
import ./steps { ask, ask_to_start_over, draw, kept, plant, purse, resume, risk, won }

with test_tabs

test "a win leads on to the next village, and its stars outlast starting over" {
  tab = open_tab("/")
  ask(tab, "A")
  risk(tab, little_tally_web)
  tab.click("Challenge a friend")
  copied = tab.copied() else ""
  expect copied.contains("Little Tally for 1 penny. Can you do it for less? http")
  expect copied.ends_with("/?village=4-8")
  tab.click("On to Notchley")
  expect tab.count(css(".villager")) == 5 and purse(tab) == "0 pence"
  tab.back()
  expect tab.is_visible("The clerk has accepted your web.")
  steps.start_over(tab)
  expect purse(tab) == "0 pence" and tab.count(css("#web .stroke")) == 0
  expect kept(tab) == [("Little Tally", 3, 0)]
}

test "nothing that was half done in a larger village follows the player to a smaller one" {
  set_time_limit(120s)
  tab = open_tab("/?village=10-3")
  ask(tab, "J")
  draw(tab, "IJ H")
  tab.click("Great Reckoning: choose a village")
  expect tab.has_text(css(".stop[aria-current=true]"), "10 villagers, begun")
  tab.click(css(".stop b", text: "Notchley"))
  draw(tab, "A")
  expect tab.count(css("#web .stroke")) == 0 and tab.count(css(".verdict")) == 0
  expect tab.is_disabled("Undo") and tab.is_disabled("Everyone in")
}

test "a new village has as many people as were asked for" {
  tab = open_tab("/")
  tab.click("Little Tally: choose a village")
  tab.type("Villagers", "9")
  tab.click("Set off")
  expect tab.count(css(".villager")) == 9
}

test "going Back drops an open question, so that it can't act on the other village" {
  tab = open_tab("/")
  ask(tab, "A")
  draw(tab, "AB AC AD")
  tab.click("Little Tally: choose a village")
  tab.click(css(".stop b", text: "Notchley"))
  draw(tab, "AB")
  tab.click("Hand it in")
  tab.back()
  expect tab.count(css("dialog.confirm")) == 0
  expect purse(tab) == "1 penny"
  tab.forward()
  ask_to_start_over(tab)
  expect tab.count(css("dialog.confirm")) == 1
  tab.back()
  expect tab.count(css("dialog.confirm")) == 0
  expect purse(tab) == "1 penny"
}

// The page's clock says 09:00 UTC on 1 March 2027, when it's still February in Honolulu.
test "today's village goes by the player's own date" {
  for (zone, code) in [("Asia/Tokyo", "7-20878"), ("Pacific/Honolulu", "7-20877")] {
    tab = open_blank_tab(browser: zone)
    tab.set_time_zone(zone)
    tab.visit("/")
    tab.click("Little Tally: choose a village")
    tab.click(css(".stop b", text: "Today’s village"))
    expect tab.address().ends_with("?village={code}")
  }
}

// The innkeeper needs 8 counts here, and 5 in the first village.
test "the stars that are kept go by the village's own score to beat" {
  tab = resume(notchley, "A B C D E AB AC AD")
  risk(tab, "CD CD AD BE BC")
  expect won(tab) == (3, 0) and kept(tab) == [("Notchley", 3, 0)]
}

// The titles that come after the road's seven and today's.
fn other_cards(tab: BrowserTab) -> List<Text> { tab.texts(css(".stop b"))[8..] }

test "a begun village that has no card is listed until it's won" {
  set_time_limit(120s)
  tab = open_tab("/?village=8-9")
  for code in ["10-77", "6-123", "6-45", "6-6"] {
    tab.visit("/?village={code}")
    ask(tab, "A")
  }

  tab.click("Hazel End: choose a village")
  expect other_cards(tab) == ["Village 6-45", "Village 6-123", "Village 10-77"]
  expect tab.texts(css(".stop small")).last() == "10 villagers, begun"
  tab.click(css(".stop b", text: "Village 6-123"))
  expect tab.address().ends_with("=6-123") and purse(tab) == "1 penny"
  web = far_village.deal().sticks
  risk(tab, web.map(stick => "{initial_of(stick.debtor)}{initial_of(stick.creditor)}").join(" "))
  tab.click("Another village")
  expect other_cards(tab) == ["Village 6-45", "Village 10-77"]
}

data Progress { has_count: Bool, is_solved: Bool, has_stars: Bool }

// In the order of their cards. The page's clock makes 7-20878 today's, and 7-20877 yesterday's.
const places = [
  ("5-5", "Notchley"),
  ("7-20878", "Today’s village"),
  ("4-900", "Village 4-900"),
  ("7-3", "Village 7-3"),
  ("7-20877", "Village 7-20877"),
  ("10-0", "Village 10-0"),
]

test "every begun village has just one card, in order" (games: [Progress; 6]) {
  tab = open_blank_tab()
  var begun = List<Text>()
  for at, game in games {
    (code, title) = places[at]
    moves = Moves { porches: if game.has_count { [1] } else { [] }, is_solved: game.is_solved }
    visit = Visit { moves, best_stars: if game.has_stars { 2 } else { 0 } }
    plant(tab, Puzzle.from_code(code) else panic("it's a code"), visit)
    if game.has_count and not game.is_solved { begun.push(title) }
  }

  tab.visit("/")
  tab.click("Little Tally: choose a village")
  expect tab.count(css(".stop small"), showing: "begun") == begun.size
  expect other_cards(tab) == begun.filter(title => title.starts_with("Village"))
  expect tab.count(css(".chooser h3")) == min(1, other_cards(tab).size)
}

test "forty begun villages can all be reached on a small phone" {
  set_time_limit(180s)
  tab = open_blank_tab()
  tab.resize(360, 700)
  for at in 0..40 {
    puzzle = Puzzle { population: 4 + at % 7, seed: 999_999 - at }
    plant(tab, puzzle, Visit { moves: Moves { porches: [1] } })
  }

  tab.visit("/")
  tab.click("Little Tally: choose a village")
  expect other_cards(tab).size == 40
  expect not tab.overflows_horizontally(css("html"))
  expect not tab.overflows_horizontally(css(".chooser"))
  expect tab.bounding_boxes(css(".chooser button"))
    .all(box => box.x >= 0 and box.x + box.width <= 360)
  cards = tab.texts(css(".stop b")).map(title => css(".stop b", text: title))
  for target in cards + ["Set off", "Start this village over", "Close"] {
    tab.hover(target)
    box = tab.bounding_box(target)
    expect box.y >= 0 and box.y + box.height <= 700
  }

  tab.click(css(".stop b", text: "Village 10-999993"))
  expect tab.address().ends_with("=10-999993")
}

// A card that has the focus has a ring round it.
test "only the village that the player is in looks marked, by mouse or by keys" {
  (tab, button) = (open_tab("/?village=10-3"), "Great Reckoning: choose a village")
  if each(true, false) { tab.click(button) } else { tab.press_in(button, "enter") }
  expect tab.texts(css(".stop[aria-current=true] b")) == ["Great Reckoning"]
  expect tab.is_focused(css("#chooser-title"))
  tab.press("tab")
  tab.press("enter")
  expect tab.address().ends_with("=4-8")
}
