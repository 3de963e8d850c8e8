import test_tabs { BrowserTab, css, open_tab, wait }
import ./helpers { great_reckoning, notchley, winning_porches, winning_sums }
import ./saves { Handwork, Moves }
import ./steps { ask, choose_sum, draw, hand_over, open_by_hand, purse, resume, saved_text, status, strokes, touch_screen, won, write }

with test_tabs

// The names on the buttons.
fn offered(tab: BrowserTab) -> Text {
  tab.texts(css(".finishing button")).join(" ").replace("No more for ", "")
}

fn badges(tab: BrowserTab) -> Text { tab.texts(css(".remainder")).join(" ") }

// The counts that the newest sum's Why? cites, and its last words.
fn newest_why(tab: BrowserTab) -> (Text, Text) {
  tab.click(css(".sums li:first-child button"))
  cited = tab.texts(css(".evidence small")).join(" ").replace("No. ", "")
  words = tab.texts(css(".total p")).join("")
  tab.click("Close")
  (cited, words)
}

fn with_adas_button() -> BrowserTab {
  tab = open_by_hand("5-5", "A D AD")
  write(tab, [1, 1, -1])
  expect offered(tab) == ""
  tab.click("Draw what’s proved")
  expect badges(tab) == "1/1 1/3" and offered(tab) == "Ada"
  tab
}

test "one press settles the rest of a villager's pairs, as a sum that's saved and shared" {
  set_time_limit(120s)
  (tab, other) = (with_adas_button(), open_tab("/"))
  tab.click("No more for Ada")
  expect status(tab) == "Your sum settles Ada–Bram, Ada–Cora and Ada–Edith at none."
  for is_reloaded in [false, true] {
    if is_reloaded { tab.reload() } else { wait(1s) }
    for one in [tab, other] {
      expect one.is_visible("4 of 10 pairs settled") and newest_why(one).0 == "1 2 3"
      expect one.texts(css(".sums .claim")) == ["count 1", "count 1 + count 2 − count 3"]
      expect purse(one) == "3 pence" and offered(one) == ""
      expect strokes(one, "AD", "proved") == 1 and one.count(css("#web .stroke")) == 1
    }
  }
}

test "a win that has used the button earns a quill" {
  set_time_limit(180s)
  tab = open_by_hand("4-8", winning_porches)
  for times in winning_sums[..2] { write(tab, times) }
  tab.click("Draw what’s proved")
  tab.click("No more for Cora")
  expect status(tab) == "Your sum settles Ada–Cora and Bram–Cora at none."
  write(tab, winning_sums[3])
  expect newest_why(tab).1 == "Your sum counts Ada–Dunstan once. So that pair has 1 stick."
  write(tab, winning_sums[4])
  tab.click("Draw what’s proved")
  expect badges(tab) == "3/3 3/3 1/1 3/3" and tab.count(css(".finishing")) == 0
  tab.click("Hand it in")
  expect purse(tab) == "5 pence"
  expect won(tab) == (3, 1)
}

test "a badge of 0/0 is full, and pressing one button leaves the others" {
  tab = open_by_hand("6-3", "B D")
  expect badges(tab) == "0/0 0/0" and offered(tab) == "Bram Dunstan"
  tab.click("No more for Bram")
  expect tab.is_visible("5 of 15 pairs settled") and offered(tab) == "Dunstan"
  tab.click("No more for Dunstan")
  expect tab.is_visible("9 of 15 pairs settled") and offered(tab) == ""
}

test "a hint is charged again after a press, and the sum that it had set out is cleared" {
  tab = open_by_hand("6-3", "B")
  for button in ["Hint", "Close", "No more for Bram", "Make a sum"] { tab.click(button) }
  expect purse(tab) == "2 pence" and tab.texts(css(".summing .times")) == ["0"]
  for button in ["Close", "Hint"] { tab.click(button) }
  expect purse(tab) == "3 pence"
}

test "a press neither uses nor loses another sum that's half made" {
  tab = open_by_hand("6-3", "B A")
  choose_sum(tab, [0, -2])
  for button in ["Close", "No more for Bram", "Make a sum"] { tab.click(button) }
  expect tab.texts(css(".sums .claim")) == ["count 1"]
  expect tab.texts(css(".summing .times")) == ["0", "−2"]
}

test "a game that the notebook keeps has no button, though a badge is full" {
  set_time_limit(120s)
  is_handed_over = each(true, false)
  tab = if is_handed_over { with_adas_button() } else { open_tab("/?village=5-5") }
  if is_handed_over {
    hand_over(tab)
  } else {
    ask(tab, "A D AD")
    tab.click("Draw what’s proved")
  }

  expect badges(tab) == "1/1 1/3" and tab.count(css(".finishing")) == 0
}

test "a badge that's full of guesses or mistakes is refused with its reason, and nothing changes" {
  set_time_limit(120s)
  tab = open_by_hand("5-5", "A B AB")
  write(tab, [1, 1, -1])
  for (debt, reason) in [
    (
      "AC",
      "what you’ve guessed for Ada–Cora. A guess proves nothing, so settle that with a sum first.",
    ),
    ("AB", "sticks that are ruled out. Your sums have 1 stick still to place."),
  ] {
    draw(tab, debt)
    saved = saved_text(tab, notchley)
    tab.click("No more for Ada")
    expect tab.texts(css(".finishing p")) == ["Not written. Ada’s badge is full only with {reason}"]
    expect saved_text(tab, notchley) == saved and tab.is_visible("1 of 10 pairs settled")
    expect offered(tab) == "Ada" and purse(tab) == "3 pence"
    tab.click("Undo")
    expect tab.count(css(".finishing")) == 0
  }
}

fn with_finns_debts_proved(width: Int) -> BrowserTab {
  work = Handwork { sums: [[1, 1, 0, 0, -1, 0, 0], [1, 0, 1, 0, 0, -1, 0], [1, 0, 0, 1, 0, 0, -1]] }
  resume(great_reckoning, "F B D I BF DF FI", Moves { by_hand: work }, touch_screen(width))
}

// No face is covered, nothing scrolls sideways, and the page's answer is on the screen.
fn expect_clear(tab: BrowserTab, width: Int) {
  (bar, said) = (tab.bounding_box(css(".finishing")), tab.bounding_box(css(".outcome")))
  expect tab.bounding_boxes(css(".seat")).all(face => not face.overlaps(bar))
  expect not tab.overflows_horizontally(css("html"))
  expect tab.bounding_boxes(css(".offers > *"))
    .all(box => box.height >= 40 and box.x >= 0 and box.x + box.width <= F64(width))
  expect said.height > 0 and said.y >= 0 and said.y + said.height <= 700
}

test "Finn and Isolde are finished off on a small phone, by touch or by keys" {
  set_time_limit(180s)
  (tab, is_by_touch) = (with_finns_debts_proved(360), each(true, false))
  if is_by_touch { tab.tap("Draw what’s proved") } else { tab.press("p") }
  expect offered(tab) == "Finn Isolde"
  for (name, key, pairs, settled) in [("Finn", "n", 6, 9), ("Isolde", "tab", 8, 17)] {
    if is_by_touch {
      tab.tap("No more for {name}")
    } else {
      for pressed in [key, "enter"] { tab.press(pressed) }
    }

    expect tab.is_visible("{settled} of 45 pairs settled")
    expect tab.texts(css(".finishing p")) == ["Your sum settles {pairs} pairs at none."]
    expect_clear(tab, 360)
  }

  expect newest_why(tab).0 == "1 4 7"
  tab.click(css(".sums li:nth-child(2) button"))
  expect tab.count(css(".evidence li")) == 7
  for button in ["Close", "Make a sum"] { tab.click(button) }
  expect tab.texts(css(".cell[aria-label='Bram and Finn: settled at 3 sticks']")) == ["✓3"]
  expect tab.texts(css(".cell[aria-label='Ada and Finn: settled at no sticks']")) == ["✓0"]
}

// Where each face is within the web's panel.
fn faces(tab: BrowserTab) -> List<(F64, F64)> {
  board = tab.bounding_box(css(".board"))
  tab.bounding_boxes(css(".seat")).map(face => (face.x - board.x, face.y - board.y))
}

test "the buttons move no face, and a stick can still be drawn from a villager who has one" {
  set_time_limit(120s)
  tab = with_finns_debts_proved(each(360, 1280))
  before = faces(tab)
  tab.press("p")
  expect offered(tab) == "Finn Isolde" and faces(tab) == before
  for name in ["Finn", "Ada"] { tab.tap("Draw from {name}") }
  expect strokes(tab, "AF", "guessed") == 1 and offered(tab) == "Isolde"
}

test "pressing twice, by mouse or by keys, doesn't press the next villager's button" {
  set_time_limit(120s)
  tab = open_by_hand("6-3", "B D")
  tab.resize(1280, 800)
  if each(true, false) {
    tab.double_click("No more for Bram")
  } else {
    for key in ["n", "enter", "enter"] { tab.press(key) }
  }

  expect tab.is_visible("5 of 15 pairs settled") and offered(tab) == "Dunstan"
}

test "all ten buttons fit, and so does the reason for refusing one" {
  set_time_limit(120s)
  width = each(360, 1000)
  moves = Moves { drawn: great_reckoning.deal().sticks, by_hand: Handwork {} }
  tab = resume(great_reckoning, "A B C D E F G H I J", moves, touch_screen(width))
  expect tab.count(css(".finishing button")) == 10
  tab.tap("No more for Finn")
  expect tab.has_text(css(".finishing"), "guessed for Bram–Finn, Dunstan–Finn and Finn–Isolde.")
  expect_clear(tab, width)
  tab.tap("Counts")
  expect tab.bounding_box(css(".sheet")).height >= 120
}
