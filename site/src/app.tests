import test_tabs { BrowserTab, css, open_tab, role, wait }
import ./steps { go_to, harvest_and_name, open_page, open_story, press_all, sown }

with test_tabs

test "she harvests, sees the yields and names a winner" {
  set_time_limit(120s)
  tab = open_tab("/")
  expect tab.texts(css(".stake")) == ["Amber", "Bluejay", "Cricket", "Damson"]
  tab.click("Harvest the field")
  expect tab.is_disabled("Harvest the field") and not tab.is_visible("Name Bluejay")
  wait(2s)
  expect tab.texts(css(".stake")) == ["Amber 59.3", "Bluejay 67.8", "Cricket 59.7", "Damson 60.0"]
  expect tab.texts(css(".ballot button")) == tab.texts(css(".stake"))
  tab.click("Name Bluejay")
  expect not tab.is_visible("Name Amber")
}

test "a wheat that's dragged to another quarter grows on that quarter's soil" {
  set_time_limit(120s)
  tab = open_tab("/")
  tab.drag(css(".quarter.wheat-amber"), css(".quarter.wheat-bluejay"))
  tab.click("Harvest the field")
  wait(2s)

  // Amber is truly a bushel better than Bluejay.
  expect tab.texts(css(".stake")) == ["Bluejay 58.3", "Amber 68.8", "Cricket 59.7", "Damson 60.0"]

  // The later chapters repeat her pattern.
  tab.click("Name Amber")
  go_to(tab, :repeat)
  expect sown(tab)[0] == "B.A.B.A."
  go_to(tab, :orchard)
  expect sown(tab)[0] == "BABABABA"
}

test "a wheat stays under the pointer while it's dragged" {
  set_time_limit(120s)
  tab = open_tab("/")
  tab.click("Plant your field")
  tab.point_at(css(".field"), 100.0, 100.0)
  start = tab.bounding_box(css(".quarter.wheat-amber"))
  tab.pointer_down()
  tab.point_at(css(".field"), 140.0, 130.0)
  wait(100ms)
  held = tab.bounding_box(css(".quarter.wheat-amber"))
  expect held.x.is_near(start.x + 40.0, 2.0) and held.y.is_near(start.y + 30.0, 2.0)
}

test "the soil and the rest of the story stay hidden until she has named a winner" {
  set_time_limit(120s)
  tab = open_tab("/")
  soil = role(:img, "Map of the soil")
  later = css(".chapter:not(#plant), .ending, .stage nav")
  always(
    () => tab.count(soil) == 0 and tab.count(role(:table)) == 0 and tab.count(later) == 0,
    () => {
      tab.click("Harvest the field")
      wait(5s)
    },
  )

  tab.click("Name Amber")
  expect tab.is_visible(soil) and tab.is_visible(role(:table)) and tab.count(later) == 12
}

test "the reveal splits each yield into wheat, soil and luck" {
  set_time_limit(120s)
  tab = open_story()
  expect tab.texts(css("tbody tr")) == [
    "Amber 60.0 −0.3 −0.4 59.3",
    "Bluejay 59.0 +7.7 +1.1 67.8",
    "Cricket 64.0 −4.5 +0.2 59.7",
    "Damson 59.5 +1.2 −0.7 60.0",
  ]
  expect tab.has_text(
    css(".reckoning"),
    "Bluejay had the richest ground, which was worth 7.7 bushels",
  )
}

test "the reveal answers the pick that she made" {
  set_time_limit(120s)
  (pick, headline) = each(
    ("Amber", "A bold guess, but no"),
    ("Bluejay", "The field picked that one"),
    ("Cricket", "Right, against the evidence"),
  )

  tab = open_tab("/")
  harvest_and_name(tab, pick)
  expect tab.is_visible(headline)
}

test "she's told that she was lucky if the best wheat had the best soil" {
  set_time_limit(120s)
  tab = open_tab("/")
  tab.press_in("Move Cricket", "space")
  press_all(tab, "left space")
  harvest_and_name(tab, "Cricket")
  expect tab.is_visible("Right, but you were lucky")
}

test "on a short phone, the answer to her pick isn't hidden behind the field" {
  set_time_limit(120s)
  tab = open_tab("/")
  tab.resize(375, 667)
  tab.click("Plant your field")
  wait(500ms)
  harvest_and_name(tab, "Bluejay")
  wait(500ms)
  stage = tab.bounding_box(css(".stage"))
  expect stage.y + stage.height <= tab.bounding_box(css("#plant h2")).y
}

fn can_read_heading(tab: BrowserTab, window_height: Int) -> Bool {
  wait(100ms)
  (heading, stage) = (tab.bounding_box(css("#plant h2")), tab.bounding_box(css(".stage")))
  is_clear = heading.x + heading.width <= stage.x or heading.y >= stage.y + stage.height
  is_clear and 0.0 <= heading.y <= F64(window_height) - heading.height
}

test "on any screen, each step of her own trial opens with its heading in sight" {
  set_time_limit(180s)
  (width, height) = each((320, 400), (390, 664), (667, 320), (768, 1024), (1280, 600))
  tab = open_page()
  tab.resize(width, height)
  tab.click("Plant your field")
  expect can_read_heading(tab, height)
  tab.click("Harvest the field")
  wait(2s)
  expect can_read_heading(tab, height)
  tab.click("Name Damson")
  expect can_read_heading(tab, height)
}

test "the story stands up to random use" {
  set_time_limit(120s)
  open_story().run_random_steps(40)
}
