import test_tabs { css, open_tab }
import ./steps { on_porch, purse, strokes }

with test_tabs

test "the game can be played from the keyboard" {
  tab = open_tab("/")
  for key in ["q", "j", "a", "q", "q", "b", "q", "x", "b", "q", "p"] { tab.press(key) }
  expect purse(tab) == "3 pence" and strokes(tab, "AB", "proved") == 2
  tab.press("ctrl+z")
  expect strokes(tab, "AB", "waiting") == 2
  tab.press_in("Cora on the porch", "enter")
  expect on_porch(tab) == ["Bram", "Cora"]
  tab.press_in("Draw from Cora", "enter")
  tab.press_in("Draw from Ada", "enter")
  expect strokes(tab, "AC", "guessed") == 1
}

test "keys do nothing to the game while the help is open" {
  tab = open_tab("/")
  tab.press("?")
  expect tab.texts(css("dialog h2")) == ["How to play"]
  expect tab.has_text(css("dialog"), "For that to earn stars, every pair has to be settled")
  expect tab.has_text(css("dialog"), "with no hint, earns a quill.")
  expect tab.has_text(css("dialog"), "a button such as “No more for Finn”")
  tab.press("a")
  tab.click("Close")
  expect on_porch(tab).is_empty()
}

test "no letter rubs out a count or hands in a guess" {
  tab = open_tab("/")
  for key in ["a", "q"] { tab.press(key) }
  for name in ["Ada", "Bram", "Ada", "Cora", "Ada", "Dunstan"] {
    tab.press_in("Draw from {name}", "enter")
  }

  // Q comes first, while the rooms stand as they've been counted.
  for letter in "qrstuvwxyzabcdefghijklmnop".chars {
    tab.press("{letter}")
    expect purse(tab) == "1 penny" and tab.is_enabled("Hand it in")
  }

  tab.reload()
  expect tab.texts(css(".totals .claim")) == ["3 sticks between Ada and Bram Cora Dunstan"]
}
