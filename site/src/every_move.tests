// Each kind of move that's saved in a game that the notebook keeps, for tests that try them all.
import test_tabs { BrowserTab, open_tab }
import ./steps { draw, risk, start_over }

pub type Move = ask | hint | draw | rub_out | undo | draw_proved | hand_in | start_over

// A game in which the move can be made, and would change what's saved.
pub fn ready_for(move: Move, browser: Str) -> BrowserTab {
  tab = open_tab("/", browser: browser)
  for key in ["a", "q", "b", "q", "x", "c"] { tab.press(key) }
  draw(tab, if move == :draw_proved { "AC" } else { "AB AC AD" })
  tab
}

pub fn make(tab: BrowserTab, move: Move) {
  match move {
    :ask => tab.click("Ask the clerk")
    :hint => tab.click("Hint")
    :draw => tab.click("Draw a stick")
    :rub_out => tab.click("Rub out a stick")
    :undo => tab.click("Undo")
    :draw_proved => tab.click("Draw what’s proved")
    :hand_in => risk(tab)
    :start_over => start_over(tab)
  }
}
