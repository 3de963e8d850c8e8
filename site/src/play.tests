import test_tabs { css, open_blank_tab, open_tab, wait }
import ./steps { draw, key_for, purse, strokes }

with test_tabs

test "a reload keeps the counts, the drawing and the bill" {
  tab = open_tab("/")
  tab.click("Hint")
  tab.reload()
  expect purse(tab) == "1 penny"
  steps.ask(tab, "A B AB")
  draw(tab, "AB CD BC")
  tab.click("Undo")
  tab.reload()
  expect purse(tab) == "4 pence"
  expect strokes(tab, "AB", "proved") == 1 and strokes(tab, "CD", "guessed") == 1
  expect strokes(tab, "BC", "guessed") == 0
}

test "a link opens its village, and a bad one goes back to the last" {
  tab = open_tab("/?village=7-123")
  expect tab.count(css(".villager")) == 7
  steps.ask(tab, "G")
  tab.visit("/?village=99-1")
  expect tab.address().ends_with("?village=7-123")
  expect purse(tab) == "1 penny"
}

test "saved text that can't be read starts a fresh game" {
  tab = open_tab("/")
  tab.store(:local, "sticks-across-the-room", "\{\"visits\": 7")
  tab.reload()
  steps.ask(tab, "A")
  expect tab.texts(css(".speech")) == ["3"]
}

// The text is as the first release wrote it, and the village is dealt by the page's own script.
test "an old save of the largest village opens with the same counts, bill and debts" {
  set_time_limit(120s)
  drawn = "01 08 14 15 16 25 25 34 45 45 46 56".words()
    .list()
    .map(stick => `{"debtor":` + stick[..1] + `,"creditor":` + stick[1..] + "}")
  moves = `{"porches":[1,32,48,515],"drawn":[`
    + drawn.join(",")
    + `],"hints":[1],"wrong_webs":1,"is_solved":true}`
  tab = open_blank_tab()
  tab.store(
    :local,
    "sticks-across-the-room",
    `{"visits":{"10-999999":{"moves":` + moves + `,"best_stars":3}},"latest":"10-999999"}`,
  )
  tab.visit("/")
  tab.click("Counts")
  expect tab.texts(css(".ledger .fits")) == ["4 ✓", "7 ✓", "6 ✓", "2 ✓"]
  tab.click("See the reckoning")
  expect tab.has_text(css(".bill"), "You spent 7 pence, on 3 counts, 1 hint and 1 wrong web.")
  initials = tab.texts(css(".gossip .name")).map(name => name[..1])
  expect initials.chunks(2).map(pair => pair.join("")).join(" ")
    == "AB BE BG CF ED EF EG FB FC FE GF IA"
}

test "a game goes on, and is saved again, if its saved text is spoiled meanwhile" {
  tab = open_tab("/")
  steps.ask(tab, "A B")
  tab.store(:local, key_for(first_puzzle), "spoiled", is_heard: each(true, false))
  steps.ask(tab, "C")
  tab.reload()
  expect purse(tab) == "3 pence"
}

test "a game goes on while it can't be saved, and is all saved once it can be" {
  tab = open_tab("/")
  tab.set_storage_full(true)
  steps.ask(tab, "A B")
  expect purse(tab) == "2 pence"
  expect tab.is_visible("Your changes couldn't be saved on this device.")
  tab.set_storage_full(false)
  steps.ask(tab, "C")
  wait(1s)
  expect not tab.is_visible("Your changes couldn't be saved on this device.")
  tab.reload()
  expect purse(tab) == "3 pence"
}
