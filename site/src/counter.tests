import test_tabs { css, open_tab }
import ./helpers { tangled_porches, tangled_puzzle }
import ./steps { ask, draw, on_porch, open_by_hand, purse, resume, status }

with test_tabs

test "the lesson follows the player through the first village" {
  tab = open_tab("/")
  expect tab.has_text(css(".counsel"), "Click Ada")
  ask(tab, "A")
  expect tab.has_text(css(".counsel"), "So Ada holds 3 sticks")
  ask(tab, "B")
  expect tab.has_text(css(".counsel"), "Now count Ada and Bram together.")
  ask(tab, "AB")
  expect tab.has_text(
    css(".counsel"),
    "3 + 3, but together only 2. Each stick that they share dropped out twice, so they share 2.",
  )
  expect status(tab) == "Count 3: 2 sticks across the doorway. That settles 1 pair."
  draw(tab, "AB AB")
  expect tab.has_text(css(".counsel"), "The rest is yours")
}

test "a hint sets up the rooms, and costs one penny however often it's pressed" {
  tab = open_tab("/")
  ask(tab, "A")
  tab.click("Hint")
  tab.click("Everyone in")
  tab.click("Hint")
  expect on_porch(tab) == ["Bram"]
  expect tab.has_text(css(".counsel"), "Count Bram alone.")
  expect purse(tab) == "2 pence"
}

test "following every hint takes just the counts that the innkeeper is said to need" {
  tab = open_tab("/")
  expect tab.is_visible("The innkeeper needs 5")
  for _ in 0..5 {
    tab.click("Hint")
    tab.click("Ask the clerk")
  }

  expect tab.is_disabled("Hint") and tab.is_visible("6 of 6 pairs settled")
}

test "someone who arrives by a friend's link is told the idea, until they've asked once" {
  tab = open_tab("/?village=6-1")
  expect tab.has_text(css(".counsel"), "Each debt is a split stick")
  ask(tab, "A")
  expect tab.count(css(".counsel")) == 0
}

test "the notebook doesn't warn against the count that a hint suggests" {
  set_time_limit(120s)
  tab = resume(tangled_puzzle, tangled_porches)
  tab.click("Isolde on the porch")
  expect status(tab).starts_with("Save your penny")
  tab.click("Hint")
  expect tab.has_text(css(".counsel"), "Count Cora alone.")
  expect status(tab) == "For a penny, he’ll count the sticks across the doorway."
}

test "by hand, the innkeeper talks the player through a first sum for nothing" {
  set_time_limit(120s)
  tab = open_by_hand("4-8", "C AB A B")
  expect tab.has_text(css(".counsel"), "Press “Make a sum”")
  tab.click("Make a sum")
  for (said, button) in [
    ("Add count 3, just once.", "Add count 3"),
    ("Now add count 4, just once.", "Add count 1"),
    ("Count 1 isn’t needed", "Take away count 1"),
    ("Now add count 4, just once.", "Add count 4"),
    ("Now take away count 2, just once.", "Take away count 2"),
    ("It’s counted twice and the total is 4, so they must share half", "Write it down"),
  ] {
    expect tab.has_text(css(".coach"), said)
    tab.click(button)
  }

  expect tab.has_text(css(".counsel"), "Draw them in your web.")
  expect purse(tab) == "4 pence"
  tab.click("Make a sum")
  expect tab.count(css(".coach .counsel")) == 0
}

test "by hand, a hint sets out a sum without writing it, and is free until something is" {
  set_time_limit(120s)
  tab = open_by_hand("4-8", "A B AB")
  for _ in 0..2 {
    tab.click("Hint")
    expect tab.texts(css(".summing .times")) == ["+1", "+1", "−1"]
    expect tab.has_text(css(".coach"), "Try this sum: count 1 + count 2 − count 3.")
    expect purse(tab) == "4 pence" and tab.is_visible("0 of 6 pairs settled")
    tab.click("Add count 1")
    tab.click("Close")
  }

  tab.click("Hint")
  tab.click("Write it down")
  tab.click("Hint")
  expect tab.has_text(css(".counsel"), "Count Cora alone.") and tab.count(css(".summing")) == 0
  expect purse(tab) == "5 pence"
}
