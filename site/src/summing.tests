import test_tabs { BrowserTab, css }
import ./helpers { great_reckoning }
import ./puzzle { first_puzzle }
import ./saves { Handwork, Moves }
import ./steps { ask, choose_sum, open_by_hand, purse, resume, saved_text, status, strokes, touch_screen, write }

with test_tabs

fn total(tab: BrowserTab) -> Text { tab.texts(css(".triangle .total b")).join("") }

fn said(tab: BrowserTab) -> Text { tab.texts(css(".words p")).join(" | ") }

test "a sum shows what it counts as it's made, and settles a pair when it's written" {
  tab = open_by_hand("4-8", "A B AB")
  expect tab.count(css("#web .stroke")) == 0 and tab.is_disabled("Draw what’s proved")
  choose_sum(tab, [1, 1, -1])
  expect tab.texts(css(".cell")) == ["+2", "", "", "", "", ""] and total(tab) == "4"
  expect said(tab) == "count 1 + count 2 − count 3 | It counts Ada–Bram twice. The total is 4."
  expect tab.is_visible("0 of 6 pairs settled")
  tab.click("Write it down")
  expect status(tab) == "Your sum settles Ada–Bram at 2." and strokes(tab, "AB", "waiting") == 2
  expect tab.is_visible("1 of 6 pairs settled") and purse(tab) == "3 pence"
  tab.click("Cora on the porch")
  expect status(tab) == "For a penny, he’ll count the sticks across the doorway."
}

test "a sum that settles nothing is refused with its own reason, and nothing is written or charged" {
  set_time_limit(120s)
  tab = open_by_hand("4-8", "A B AB")
  write(tab, [1, 1, -1])
  saved = saved_text(tab, first_puzzle)
  choose_sum(tab, [1])
  expect tab.texts(css(".cell")) == ["✓2", "+1", "", "+1", "", ""] and total(tab) == "1"
  expect tab.texts(css(".total small")) == ["3, less 2 settled"]
  tab.click("Write it down")
  expect said(tab)
    == "Not written. This sum leaves more than one pair, and counts none of them more times than the total."
  tab.click("Take away count 2")
  expect tab.texts(css(".cell")) == ["✓2", "+1", "−1", "+1", "−1", ""]
  expect tab.count(css(".refusal")) == 0
  tab.click("Write it down")
  expect said(tab)
    == "Not written. This sum adds some pairs and takes away others, so it settles nothing."
  write(tab, [1, 1, -1])
  expect said(tab)
    == "Not written. This sum counts no unsettled pair, so it has nothing new to say."
  write(tab, [])
  expect said(tab) == "Not written. This sum has no counts in it. Add one, or take one away."
  expect saved_text(tab, first_puzzle) == saved
  expect tab.is_visible("1 of 6 pairs settled") and purse(tab) == "3 pence"
}

test "a sum clears the pairs that it counts more times than its total" {
  set_time_limit(120s)
  tab = open_by_hand("5-5", "A BC ABC")
  choose_sum(tab, [2, 1, -1])
  expect said(tab)
    == "2 × count 1 + count 2 − count 3 | It counts Ada–Bram and Ada–Cora 3 times each; "
      + "Ada–Dunstan and Ada–Edith once each. The total is 1."
  tab.click("Write it down")
  expect status(tab) == "Your sum settles Ada–Bram and Ada–Cora at none."
  expect tab.is_visible("2 of 10 pairs settled")
}

test "the same sum settles one more pair if another has been settled first" {
  set_time_limit(120s)
  tab = open_by_hand("5-5", "A E AE")
  write(tab, [1, 1, -1])
  expect status(tab) == "Your sum settles Ada–Edith at none."
  ask(tab, "BC ABC")
  write(tab, [2, 0, 0, 1, -1])
  expect status(tab) == "Your sum settles Ada–Bram and Ada–Cora at none, and Ada–Dunstan at 1."
}

test "a settled pair shows its sticks, which don't look like the times that a pair is counted" {
  set_time_limit(120s)
  tab = open_by_hand("4-8", "A B C AB AC")
  write(tab, [1, 1, 0, -1])
  write(tab, [1, 0, 1, 0, -1])
  choose_sum(tab, [2])
  expect tab.texts(css(".cell")) == ["✓2", "✓0", "", "+2", "", ""]
  expect tab.texts(css(".cell.debt")) == ["✓2"] and tab.is_visible("✓ sticks settled")
  expect [1, 2, 4].map(at => tab.name_of(css("span.cell:nth-of-type({at})"))) == [
    "Ada and Bram: settled at 2 sticks",
    "Ada and Cora: settled at no sticks",
    "Ada and Dunstan: counted twice",
  ]
}

test "a count can be taken up to nine times either way" {
  tab = open_by_hand("4-8", "A B")
  choose_sum(tab, [10, -10])
  expect tab.texts(css(".summing .times")) == ["+9", "−9"]
  tab.press("0")
  expect tab.texts(css(".summing .times")) == ["+9", "0"] and total(tab) == "27"
}

test "keys change a count's times, which outlast closing the sum and a new count, but not a reload" {
  set_time_limit(120s)
  tab = open_by_hand("5-5", "A D")
  tab.click("Make a sum")
  for (key, times) in [
    ("+", "+1"),
    ("=", "+2"),
    ("-", "+1"),
    ("backspace", "0"),
    ("-", "−1"),
    ("delete", "0"),
    ("+", "+1"),
  ] {
    tab.press(key)
    expect tab.texts(css(".summing .times")) == ["0", times]
  }

  tab.press("enter")
  expect said(tab).starts_with("Not written. This sum leaves more than one pair")
  tab.click("Close")
  ask(tab, "AD")
  tab.click("Make a sum")
  expect tab.texts(css(".summing .times")) == ["0", "+1", "0"] and tab.count(css(".refusal")) == 0
  tab.reload()
  tab.click("Make a sum")
  expect tab.texts(css(".summing .times")) == ["0", "0", "0"]
}

// In Great Reckoning. Ada's and Bram's own are the first two, and the last is the two together.
const many_porches =
  "A B C D E F G H I J BF DF FI AH GJ GH BD CE AJ ACEGI BDFH ABCDE DEFGH CDIJ EFG AB"

// The count that's being chosen, the total, the pairs and the buttons are all in view at once.
fn expect_readable(tab: BrowserTab, number: Int) {
  (list, row) = (tab.bounding_box(css(".choices ul")), tab.bounding_box("Add count {number}"))
  expect row.y >= list.y and row.y + row.height <= list.y + list.height and list.height >= 200
  expect row.width >= 40 and row.height >= 40
  parts = tab.bounding_boxes(css(".summing :is(.total, .cell, .words, footer button)"))
  expect parts.size == 50
  expect parts.all(box => box.y >= list.y + list.height and box.y + box.height <= 700)
  expect parts.all(box => box.x >= 0 and box.x + box.width <= 360)
  for part in ["html", ".summing", ".choices ul"] {
    expect not tab.overflows_horizontally(css(part))
  }
}

test "a sum of the first, second and last of 26 counts is made on a phone, by touch or by keys" {
  set_time_limit(180s)
  tab = resume(great_reckoning, many_porches, Moves { by_hand: Handwork {} }, touch_screen(360))
  is_by_touch = each(true, false)
  if is_by_touch { tab.tap("Make a sum") } else { tab.press("s") }
  for (number, button, keys, sum) in [
    (1, "Add count 1", "home right", "2"),
    (2, "Add count 2", "down right", "6"),
    (26, "Take away count 26", "end left", "0"),
  ] {
    if is_by_touch {
      tab.tap(button)
    } else {
      for key in keys.words() { tab.press(key) }
    }

    expect total(tab) == sum
    expect_readable(tab, number)
  }

  expect tab.texts(css(".cell.added")) == ["+2"] and tab.count(css(".cell.less")) == 0
  if is_by_touch { tab.tap("Write it down") } else { tab.press("enter") }
  expect status(tab) == "Your sum settles Ada–Bram at none." and tab.is_visible("26 pence")
}
