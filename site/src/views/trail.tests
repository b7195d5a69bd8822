import test_tabs { BrowserTab, css, wait }
import ../steps { caption, go_to, open_story }

with test_tabs

fn scroll(tab: BrowserTab, pixels: F64) {
  tab.scroll_by(css(".caption"), 0.0, pixels)
  wait(100ms)
}

test "after a last look at the streak's scores, she scrolls on and can draw" {
  set_time_limit(120s)
  tab = open_story()
  go_to(tab, :streak)
  scroll(tab, 330.0)
  expect caption(tab) == "Field 1 of 500 · Your blocks"
  tab.click(css("#streak .layout-shuffled .title"))
  scroll(tab, 10.0)
  expect caption(tab) == "Field 1 of 500 · 32 plots, shuffled"
  scroll(tab, tab.bounding_box(css("#redraw")).y)
  expect caption(tab) == "Field 1 of 500 · Your blocks" and tab.count(css(".pad")) == 1
}
