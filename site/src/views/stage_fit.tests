import test_tabs { BrowserTab, css }
import ../steps { open_story, verdict }

with test_tabs

fn expect_in_window(tab: BrowserTab, selector: Str, width: Int, height: Int) {
  for box in tab.bounding_boxes(css(selector)) {
    expect 0.0 <= box.x <= F64(width) - box.width and 0.0 <= box.y <= F64(height) - box.height
  }
}

test "on a phone on its side, the whole stage is in the window" {
  set_time_limit(120s)
  (width, height) = each((780, 304), (915, 330), (844, 340))
  tab = open_story()
  tab.resize(width, height)
  tab.press_in("Go to Redraw the blocks", "enter")
  expect tab.count(css(".plot")) == 32
  expect verdict(tab)
    == "No clear winner Bluejay leads by 0.2 bushels, within the noise of 3.8. "
      + "All four are still in the running."
  expect_in_window(tab, ".stage :is(nav, .units, header button, .plot, .verdict)", width, height)
}
