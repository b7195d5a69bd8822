import test_tabs { BrowserTab, css, open_tab, wait }
import ../steps { harvest_and_name, open_page }

with test_tabs

test "she harvests, sees the yields and names a winner" {
  set_time_limit(120s)
  tab = open_tab("/")
  expect tab.texts(css(".stake")) == ["Amber", "Bluejay", "Cricket", "Damson"]
  tab.click("Harvest the field")
  expect tab.is_disabled("Harvest the field") and not tab.is_visible("Name Bluejay")
  wait(2s)
  expect tab.texts(css(".stake")) == ["Amber 59.3", "Bluejay 67.8", "Cricket 59.7", "Damson 60.0"]
  expect tab.texts(css(".ballot button")) == tab.texts(css(".stake"))
  tab.click("Name Bluejay")
  expect not tab.is_visible("Name Amber")
}

test "on a short phone, the answer to her pick isn't hidden behind the field" {
  set_time_limit(120s)
  tab = open_tab("/")
  tab.resize(375, 667)
  tab.click("Plant your field")
  wait(500ms)
  harvest_and_name(tab, "Bluejay")
  wait(500ms)
  stage = tab.bounding_box(css(".stage"))
  expect stage.y + stage.height <= tab.bounding_box(css("#plant h2")).y
}

fn can_read_heading(tab: BrowserTab, window_height: Int) -> Bool {
  wait(100ms)
  (heading, stage) = (tab.bounding_box(css("#plant h2")), tab.bounding_box(css(".stage")))
  is_clear = heading.x + heading.width <= stage.x or heading.y >= stage.y + stage.height
  is_clear and 0.0 <= heading.y <= F64(window_height) - heading.height
}

test "on any screen, each step of her own trial opens with its heading in sight" {
  set_time_limit(180s)
  (width, height) = each((320, 400), (390, 664), (667, 320), (768, 1024), (1280, 600))
  tab = open_page()
  tab.resize(width, height)
  tab.click("Plant your field")
  expect can_read_heading(tab, height)
  tab.click("Harvest the field")
  wait(2s)
  expect can_read_heading(tab, height)
  tab.click("Name Damson")
  expect can_read_heading(tab, height)
}
