import random
import test_tabs { BrowserTab, css, wait }
import ../rules/story { Chapter }
import ../steps { expect_in_window, go_to, open_reports, open_story, scroll, tonnes, verdict }

with test_tabs

test "on a phone on its side, the whole stage is in the window" {
  set_time_limit(120s)
  (width, height) = each((780, 304), (915, 330), (844, 340))
  tab = open_story()
  tab.resize(width, height)
  tab.press_in("Go to Redraw the blocks", "enter")
  expect tab.count(css(".plot")) == 32
  expect verdict(tab)
    == "No clear winner Bluejay leads by 0.2 bushels, within the noise of 3.8. "
      + "All four are still in the running."
  expect_in_window(tab, [".stage :is(nav, .units, header button, .plot, .verdict)"], width, height)
}

fn expect_whole_stage(tab: BrowserTab, width: Int, height: Int) {
  parts = ".stage :is(nav, .units, header, header button, .field, .soil-key, .findings, .reasons *)"
  expect_in_window(tab, [parts], width, height)
  field = tab.bounding_box(css(".field"))
  expect field.width.is_near(field.height * 2.0, 1.0)
  expect not field.overlaps(tab.bounding_box(css(".findings")))

  // A tag of 10-pixel type is this tall.
  tags = tab.bounding_boxes(css(".tag"))
  expect tags.all(tag => tag.height >= 14.0 and tags.count(other => other.overlaps(tag)) == 1)

  is_shut = not tab.is_visible(css(".drawer"))
  if is_shut { tab.click(css(".findings > button")) }
  expect_in_window(tab, [".drawer", ".drawer :is(.lane, tr, .star-key)"], width, height)
  expect not tab.bounding_box(css(".drawer")).overlaps(tab.bounding_box(css(".units")))
  if is_shut { tab.click(css(".findings > button")) }
}

test "in the lowest windows, every chapter has its whole stage in sight" {
  set_time_limit(180s)
  (width, height) = each((640, 300), (915, 300))

  // Buttons are larger on a touch screen.
  tab = open_story(has_touch_screen: each(false, true))
  tab.resize(width, height)
  for chapter in Chapter.all {
    tab.press_in("Go to {chapter.title}", "enter")
    expect_whole_stage(tab, width, height)
  }
}

test "a window of any height has room for the longest verdict, and for the table" {
  set_time_limit(300s)
  tab = open_reports()
  tab.click("2 fields")
  tab.click(css("#pool .layout-surveyed .title"))
  for _ in 491..501 { tab.click("Previous report") }

  tab.click(tonnes)
  expect verdict(tab).contains("within the noise of 0.1576. Still in the running")
  var rng = random.new(1)
  for height in 300..900 by 15 {
    least = max(640, height + 1)
    width = least + rng.below(if height % 2 == 0 { 200 } else { 1920 - least })
    tab.resize(width, height)
    wait(100ms)
    expect_whole_stage(tab, width, height)
  }
}

test "from 590 pixels high down, the chart is behind its button and the dials scroll away" {
  set_time_limit(120s)
  (height, is_low) = each((591, false), (590, true))
  tab = open_story()
  tab.resize(1280, height)
  go_to(tab, :workshop)
  expect tab.is_visible(css(".chart")) != is_low and tab.is_visible("Chart of yields") == is_low
  scroll(tab, tab.bounding_box(css(".dials")).y + 100.0)
  expect tab.bounding_box(css(".dials")).y.is_near(if is_low { -100.0 } else { 0.0 }, 1.0)
}

test "from 860 pixels wide down, an upright window has the stage above the words" {
  set_time_limit(120s)
  (width, is_above) = each((861, false), (860, true))
  tab = open_story()
  tab.resize(width, 1000)
  go_to(tab, :workshop)
  (stage, words) = (tab.bounding_box(css(".stage")), tab.bounding_box(css("#workshop h2")))
  expect (stage.y + stage.height <= words.y) == is_above
  expect (words.x + words.width <= stage.x) != is_above
}
