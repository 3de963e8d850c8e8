import test_tabs { css, open_blank_tab, open_tab }
import ./steps { ask, counts, hand_in_proved, on_porch, open_by_hand, strokes, won, write }

test "the README's first game goes as it says" with test_tabs {
  set_time_limit(120s)
  tab = open_tab("/")
  ask(tab, "A B")
  for button in ["Ada on the porch", "Ask the clerk"] { tab.click(button) }
  expect tab.texts(css(".debts .claim")) == ["2 sticks between Ada and Bram"]
  ask(tab, "C D")
  expect counts(tab) == ["3", "3", "2", "1", "3"] and tab.is_visible("6 of 6 pairs settled")
  hand_in_proved(tab)
  expect ["AB", "AD", "BD", "CD"].map(pair => strokes(tab, pair, "proved")) == [2, 1, 1, 1]
  expect tab.texts(css(".bill"))
    == ["You spent 5 pence, on 5 counts. That’s just what the innkeeper needs."]
  expect won(tab) == (3, 0)
}

test "the page can be used at random without a panic" with test_tabs {
  set_time_limit(180s)
  open_tab("/").run_random_steps(60)
}

test "so can a game by hand" with test_tabs {
  set_time_limit(180s)
  tab = open_by_hand("4-8", "A B AB C")
  write(tab, [1, 1, -1])
  tab.click("Make a sum")
  tab.run_random_steps(60)
}

test "the largest village fits a small phone, on every page of the notebook" with test_tabs {
  set_time_limit(120s)
  tab = open_tab("/?village=10-3")
  tab.resize(360, 700)
  for key in ["a", "d", "i", "q"] { tab.press(key) }
  for title in ["Findings", "Counts", "Pairs"] {
    tab.click(title)
    expect not tab.overflows_horizontally(css("html"))
    expect not tab.overflows_horizontally(css(".sheet"))
  }
}

test "a finger can move a villager and draw a stick" with test_tabs {
  tab = open_blank_tab()
  tab.add_touch_screen()
  tab.visit("/")
  tab.tap("Bram on the porch")
  expect on_porch(tab) == ["Bram"]
  tab.tap("Draw from Ada")
  tab.tap("Draw from Cora")
  tab.finger_down("Draw from Bram", 20, 20)
  tab.finger_move("Draw from Cora", 20, 20)
  tab.finger_move("Draw from Dunstan", 20, 20)
  tab.finger_up()
  expect strokes(tab, "AC", "guessed") == 1 and strokes(tab, "BD", "guessed") == 1
  expect tab.count(css("#web .stroke")) == 2
}

test "a notice that stays is clear of the web's panel on a wide screen" with test_tabs {
  tab = open_blank_tab()
  tab.resize(each(1000, 1280, 1920), 800)
  tab.store(:local, "sticks-across-the-room/6-123", "spoiled")
  tab.visit("/")
  notice = tab.bounding_box(css(".toast"))
  expect notice.x >= 0 and notice.x + notice.width <= tab.bounding_box(css(".board")).x
}
