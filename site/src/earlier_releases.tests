// What the page does with the saves that earlier releases wrote.
import test_tabs { css, open_blank_tab }
import ./helpers { old_save }
import ./puzzle { first_puzzle }
import ./steps { ask, counts, kept, key_for, purse, saved_text, spent_in, warnings }

with test_tabs

test "an old save opens whole where it left off, and never comes back over newer play" {
  set_time_limit(120s)
  tab = open_blank_tab()
  tab.store(:local, "sticks-across-the-room", old_save)
  tab.visit("/")
  expect tab.address().ends_with("?village=6-123")
  expect counts(tab) == ["3", "1", "4"] and warnings(tab).is_empty()
  expect spent_in(tab, "5-5") == "0 pence" and kept(tab) == [("Notchley", 3, 0)]
  expect spent_in(tab, "4-8") == "3 pence"
  ask(tab, "C")
  tab.reload()

  // A tab that still runs the first release can write its text again.
  tab.store(:local, "sticks-across-the-room", old_save)
  tab.visit("/")
  expect counts(tab) == ["3", "3", "2", "1"] and purse(tab) == "4 pence"
}

// The text is as the first release wrote it, and the village is dealt by the page's own script.
test "an old save of the largest village opens with the same counts, bill and debts" {
  set_time_limit(120s)
  drawn = "01 08 14 15 16 25 25 34 45 45 46 56".words()
    .list()
    .map(stick => `{"debtor":` + stick[..1] + `,"creditor":` + stick[1..] + "}")
  moves = `{"porches":[1,32,48,515],"drawn":[`
    + drawn.join(",")
    + `],"hints":[1],"wrong_webs":1,"is_solved":true}`
  tab = open_blank_tab()
  tab.store(
    :local,
    "sticks-across-the-room",
    `{"visits":{"10-999999":{"moves":` + moves + `,"best_stars":3}},"latest":"10-999999"}`,
  )
  tab.visit("/")
  tab.click("Counts")
  expect tab.texts(css(".ledger .fits")) == ["4 ✓", "7 ✓", "6 ✓", "2 ✓"]
  tab.click("See the reckoning")
  expect tab.has_text(css(".bill"), "You spent 7 pence, on 3 counts, 1 hint and 1 wrong web.")
  initials = tab.texts(css(".gossip .name")).map(name => name[..1])
  expect initials.chunks(2).map(pair => pair.join("")).join(" ")
    == "AB BE BG CF ED EF EG FB FC FE GF IA"
}

test "a save from before games by hand opens with its game, stars and try, and no quill" {
  tab = open_blank_tab()
  text = `{"moves":{"porches":[1,2,3],"drawn":[],"hints":[3],"wrong_webs":0,"is_solved":false},`
    + `"best_stars":2,"is_later_try":true}`
  tab.store(:local, key_for(first_puzzle), text)
  tab.visit("/")
  expect tab.is_visible("1 of 6 pairs settled") and tab.count(css(".keeper")) == 0
  tab.click("Hint")
  expect purse(tab) == "4 pence" and saved_text(tab, first_puzzle) == text
  expect kept(tab) == [("Little Tally", 2, 0)]
}
