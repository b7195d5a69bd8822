import test_tabs { css, open_tab, wait }

with test_tabs

test "she harvests, sees the yields and names a winner" {
  tab = open_tab("/")
  expect tab.texts(css(".stake")) == ["Amber", "Bluejay", "Cricket", "Damson"]
  tab.click("Harvest the field")
  expect tab.is_disabled("Harvest the field") and not tab.is_visible("Name Bluejay")
  wait(2s)
  expect tab.texts(css(".stake")) == ["Amber 59.3", "Bluejay 67.8", "Cricket 59.7", "Damson 60.0"]
  expect tab.texts(css(".ballot button")) == tab.texts(css(".stake"))
  tab.click("Name Bluejay")
  expect not tab.is_visible("Name Amber")
}

test "a wheat that's dragged to another quarter grows on that quarter's soil" {
  tab = open_tab("/")
  tab.drag(css(".quarter.wheat-amber"), css(".quarter.wheat-bluejay"))
  tab.click("Harvest the field")
  wait(2s)

  // Amber is truly a bushel better than Bluejay.
  expect tab.texts(css(".stake")) == ["Bluejay 58.3", "Amber 68.8", "Cricket 59.7", "Damson 60.0"]
}
