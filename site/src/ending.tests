import test_tabs { css, open_tab }
import ./helpers { little_tally_web }
import ./steps { ask, draw, kept, on_porch, purse, risk, status }

with test_tabs

test "a web that's all proved is accepted, and the debts are told" {
  tab = open_tab("/")
  expect tab.is_disabled("Hand it in")
  ask(tab, "A B AB C D AC")
  expect purse(tab) == "6 pence"
  tab.click("Draw what’s proved")
  expect tab.is_visible("Every stick is proved.")
  tab.click("Hand it in")
  expect tab.texts(css(".bill"))
    == ["You spent 6 pence, on 6 counts. The innkeeper can do it for 5."]
  expect tab.attribute(css("dialog .stars"), "aria-label") == "2 of 3 stars"
  expect tab.texts(css(".gossip li")) == [
    "Ada owes Bram for a mended plow.",
    "Ada owes Dunstan for two sacks of flour.",
    "Bram owes Ada for a month of rye loaves.",
    "Dunstan owes Bram for four horseshoes.",
    "Dunstan owes Cora for a black fleece.",
  ]
  tab.click("Look at the web")
  expect tab.is_disabled("Undo") and tab.is_disabled("Draw from Ada")
  tab.click("See the reckoning")
  expect tab.count(css(".gossip")) == 1
}

test "a lucky guess wins, but its sticks aren't marked as proved" {
  tab = open_tab("/")
  ask(tab, "A")
  draw(tab, little_tally_web)
  tab.click("Hand it in")
  tab.click("Not yet")
  expect tab.count(css("dialog")) == 0
  risk(tab)
  expect tab.texts(css(".bill"))
    == ["You spent 1 penny, on 1 count. That beats the innkeeper, who needs 5."]
  expect tab.count(css("#web .proved")) == 0 and tab.count(css("#web .guessed")) == 5
}

test "a wrong guess costs three pence, and is answered with a count that it doesn't fit" {
  tab = open_tab("/")
  ask(tab, "A")
  draw(tab, "AB AC")
  expect tab.is_visible("Your web doesn’t fit count 1.") and tab.is_disabled("Hand it in")
  draw(tab, "AD")
  tab.click("Hand it in")
  expect tab.has_text(css("dialog"), "charge you 3 pence.")
  tab.click("Risk it")
  expect status(tab) == "Not quite. He counts 3 sticks across this doorway, and your web has 1."
  expect on_porch(tab) == ["Bram"]
  expect purse(tab) == "4 pence"
  expect tab.is_visible("Your web doesn’t fit count 2.") and tab.is_disabled("Hand it in")
}

// This village's sticks are AB, AB and CD, and these counts never part Cora from Dunstan.
test "a web of only proved sticks is still a guess while some pair is unsettled" {
  tab = open_tab("/?village=4-85")
  ask(tab, "AB A")
  tab.click("Draw what’s proved")
  expect tab.texts(css(".hand-in p")) == ["It fits every count, but isn’t all proved."]
  tab.click("Hand it in")
  tab.click("Not yet")
  ask(tab, "C")
  tab.click("Draw what’s proved")
  expect tab.texts(css(".hand-in p")) == ["Every stick is proved."]
}

test "hints and wrong webs count against the stars, and there are none before a win" {
  tab = open_tab("/")
  tab.click("Hint")
  tab.click("Ask the clerk")
  tab.click("Hint")
  risk(tab, "AB AC AD")
  expect kept(tab).is_empty()
  for _ in 0..3 { tab.click("Undo") }
  risk(tab, little_tally_web)
  expect tab.texts(css(".bill"))
    == ["You spent 6 pence, on 1 count, 2 hints and 1 wrong web. The innkeeper can do it for 5."]
  expect tab.attribute(css("dialog .stars"), "aria-label") == "2 of 3 stars"
  tab.click("Look at the web")
  expect kept(tab) == [("Little Tally", 2, 0)]
}

test "the bill for a game with a wrong web adds up at the prices in the help" {
  tab = open_tab("/")
  ask(tab, "A")
  risk(tab, "AB AC AD")
  for _ in 0..3 { tab.click("Undo") }
  risk(tab, little_tally_web)
  expect tab.has_text(css(".bill"), "You spent 4 pence, on 1 count and 1 wrong web.")
}
