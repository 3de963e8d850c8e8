import test_tabs { css, open_tab }
import ./helpers { notchley_web }
import ./steps { risk }

with test_tabs

// Color alone won't do, since high contrast takes it away.
test "only a star that's been earned is solid" {
  set_time_limit(120s)
  tab = open_tab("/?village=5-5")
  tab.click(css("button.village"))
  expect tab.texts(css(".stop .stars")) == List<Text>.filled(8, "☆☆☆")
  tab.click("Close")
  for shown in ["★★★", "☆☆☆"] {
    risk(tab, notchley_web)
    expect tab.texts(css(".reckoning .stars")) == [shown]
    tab.click("Look at the web")
    tab.click(css("button.village"))
    expect tab.texts(css(".stop .stars")) == ["☆☆☆", "★★★"] + List<Text>.filled(6, "☆☆☆")
    for button in ["Start this village over", "Start over"] { tab.click(button) }
  }
}
