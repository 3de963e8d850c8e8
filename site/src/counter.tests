import test_tabs { css, open_tab }
import ./helpers { tangled_porches, tangled_puzzle }
import ./steps { ask, draw, resume }

with test_tabs

test "the lesson follows the player through the first village" {
  tab = open_tab("/")
  expect tab.has_text(css(".counsel"), "Click Ada")
  ask(tab, "A")
  expect tab.has_text(css(".counsel"), "So Ada holds 3 sticks")
  ask(tab, "B")
  expect tab.has_text(css(".counsel"), "Now count Ada and Bram together.")
  ask(tab, "AB")
  expect tab.has_text(
    css(".counsel"),
    "3 + 3, but together only 2. Each stick that they share dropped out twice, so they share 2.",
  )
  expect tab.texts(css(".counter p"))
    == ["Count 3: 2 sticks across the doorway. That settles 1 pair."]
  draw(tab, "AB AB")
  expect tab.has_text(css(".counsel"), "The rest is yours")
}

test "a hint sets up the rooms, and costs one penny however often it's pressed" {
  tab = open_tab("/")
  ask(tab, "A")
  tab.click("Hint")
  tab.click("Everyone in")
  tab.click("Hint")
  expect tab.texts(css(".villager[aria-pressed=true] .name")) == ["Bram"]
  expect tab.has_text(css(".counsel"), "Count Bram alone.")
  expect tab.texts(css(".purse b")) == ["2 pence"]
}

test "following every hint takes just the counts that the innkeeper is said to need" {
  tab = open_tab("/")
  expect tab.is_visible("The innkeeper needs 5")
  for _ in 0..5 {
    tab.click("Hint")
    tab.click("Ask the clerk")
  }

  expect tab.is_disabled("Hint") and tab.is_visible("6 of 6 pairs settled")
}

test "someone who arrives by a friend's link is told the idea, until they've asked once" {
  tab = open_tab("/?village=6-1")
  expect tab.has_text(css(".counsel"), "Each debt is a split stick")
  ask(tab, "A")
  expect tab.count(css(".counsel")) == 0
}

test "the notebook doesn't warn against the count that a hint suggests" {
  set_time_limit(120s)
  tab = resume(tangled_puzzle, tangled_porches)
  tab.click("Isolde on the porch")
  expect tab.has_text(css(".counter p"), "Save your penny")
  tab.click("Hint")
  expect tab.has_text(css(".counsel"), "Count Cora alone.")
  expect tab.texts(css(".counter p")) == ["For a penny, he’ll count the sticks across the doorway."]
}
