import test_tabs { css, wait }
import ../steps { go_to, open_story }

with test_tabs

test "on a phone, the chart or the table stays open from chapter to chapter, and through a turn" {
  set_time_limit(120s)
  tab = open_story()
  tab.resize(390, 800)
  go_to(tab, :noise)
  tab.click("Chart of yields")
  go_to(tab, :pool)
  expect tab.is_visible(css(".summary"))
  expect tab.attribute("Table of yields", "aria-expanded") == "true"
  tab.resize(844, 390)
  wait(100ms)
  expect tab.is_visible(css(".summary"))
  go_to(tab, :workshop)
  expect tab.is_visible(css(".chart"))
  expect tab.attribute("Chart of yields", "aria-expanded") == "true"
}
