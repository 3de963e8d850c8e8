import test_tabs { css, open_blank_tab, open_tab }
import ./steps { on_porch, status }

with test_tabs

test "the clerk counts the sticks across the doorway, and they're laid on the threshold" {
  tab = open_tab("/")
  expect tab.is_disabled("Ask the clerk")
  tab.click("Ada on the porch")
  tab.click("Cora on the porch")
  tab.click("Ask the clerk")
  expect tab.texts(css(".speech")) == ["4"] and tab.count(css(".threshold .stick")) == 4
  expect status(tab) == "Count 1: 4 sticks across the doorway."
}

test "a count goes when someone moves, and comes back with the rooms swapped" {
  tab = open_tab("/")
  tab.click("Ada on the porch")
  tab.click("Ask the clerk")
  for name in ["Ada", "Bram", "Cora"] { tab.click("{name} on the porch") }
  expect tab.count(css(".speech")) == 0 and not tab.is_disabled("Ask the clerk")
  tab.click("Dunstan on the porch")
  expect tab.texts(css(".speech")) == ["3"] and tab.is_disabled("Ask the clerk")
  tab.click("Ada on the porch")
  expect tab.is_disabled("Ask the clerk")
  tab.click("Everyone in")
  expect on_porch(tab).is_empty()
}

test "a villager who's dragged stays in the room where they're dropped" {
  tab = open_tab("/")
  tab.drag("Ada on the porch", css(".sign.porch"))
  expect tab.attribute("Ada on the porch", "aria-pressed") == "true"
  tab.drag("Bram on the porch", css(".sign.tavern"))
  expect tab.attribute("Bram on the porch", "aria-pressed") == "false"
}

// This village's sticks are FI, FI, DF, DF, GH, AJ, BF, BF, BF, GJ, BD, AH and CE.
test "a large count has a stick on the threshold for each one" {
  tab = open_tab("/?village=10-3")
  for key in ["c", "f", "h", "j", "q"] { tab.press(key) }
  expect tab.texts(css(".speech")) == ["12"] and tab.count(css(".threshold .stick")) == 12
}

type Press = click | drag | tap

// Her name is beside Dunstan's hat.
test "a press on Cora's name moves her alone, in the largest village" {
  set_time_limit(120s)
  (tab, press, name) = (open_blank_tab(), each(Press.all), css(".villager .name", text: "Cora"))
  if press == :tap {
    tab.add_touch_screen()
    tab.resize(768, 1024)
  }

  tab.visit("/?village=10-3")
  match press {
    :click => tab.click(name)
    :drag => tab.drag(name, css(".sign.porch"))
    :tap => tab.tap(name)
  }

  expect on_porch(tab) == ["Cora"]
  tab.click("Ask the clerk")
  expect tab.texts(css(".speech")) == ["1"]
}
