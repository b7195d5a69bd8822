import test_tabs { css, open_tab, wait }
import ../steps { go_to, sown }

with test_tabs

test "a wheat that's dragged to another quarter grows on that quarter's soil" {
  set_time_limit(120s)
  tab = open_tab("/")
  tab.drag(css(".quarter.wheat-amber"), css(".quarter.wheat-bluejay"))
  tab.click("Harvest the field")
  wait(2s)

  // Amber is truly a bushel better than Bluejay.
  expect tab.texts(css(".stake")) == ["Bluejay 58.3", "Amber 68.8", "Cricket 59.7", "Damson 60.0"]

  // The later chapters repeat her pattern.
  tab.click("Name Amber")
  go_to(tab, :repeat)
  expect sown(tab)[0] == "B.A.B.A."
  go_to(tab, :orchard)
  expect sown(tab)[0] == "BABABABA"
}

test "a wheat stays under the pointer while it's dragged" {
  set_time_limit(120s)
  tab = open_tab("/")
  tab.click("Plant your field")
  tab.point_at(css(".field"), 100.0, 100.0)
  start = tab.bounding_box(css(".quarter.wheat-amber"))
  tab.pointer_down()
  tab.point_at(css(".field"), 140.0, 130.0)
  wait(100ms)
  held = tab.bounding_box(css(".quarter.wheat-amber"))
  expect held.x.is_near(start.x + 40.0, 2.0) and held.y.is_near(start.y + 30.0, 2.0)
}
