// The stage fits windows of every size, and keeps still as what's on it changes. Large type is
// checked by test/large_type.py.
import random
import test_tabs { BrowserTab, css, open_tab, wait }
import ../rules/story { Chapter }
import ../steps {
  bushels, caption, expect_findings, expect_in_window, go_to, harvest_and_name, open_page,
  open_reports, open_story, scroll, set_dials, tonnes, verdict,
}

with test_tabs

test "from 590 pixels high down, the chart is behind its button and the dials scroll away" {
  set_time_limit(120s)
  (height, is_low) = each((591, false), (590, true))
  tab = open_story()
  tab.resize(1280, height)
  go_to(tab, :workshop)
  expect tab.is_visible(css(".chart")) != is_low and tab.is_visible("Chart of yields") == is_low
  scroll(tab, tab.bounding_box(css(".dials")).y + 100.0)
  expect tab.bounding_box(css(".dials")).y.is_near(if is_low { -100.0 } else { 0.0 }, 1.0)
}

test "from 860 pixels wide down, an upright window has the stage above the words" {
  set_time_limit(120s)
  (width, is_above) = each((861, false), (860, true))
  tab = open_story()
  tab.resize(width, 1000)
  go_to(tab, :workshop)
  (stage, words) = (tab.bounding_box(css(".stage")), tab.bounding_box(css("#workshop h2")))
  expect (stage.y + stage.height <= words.y) == is_above
  expect (words.x + words.width <= stage.x) != is_above
}

test "on a phone, each chapter starts below the field, and nothing spills sideways" {
  set_time_limit(120s)
  tab = open_tab("/")
  tab.resize(360, 740)
  tab.click("Plant your field")
  harvest_and_name(tab, "Bluejay")
  for chapter in Chapter.all {
    go_to(tab, chapter)
    stage = tab.bounding_box(css(".stage"))
    expect stage.y + stage.height <= tab.bounding_box(css("#{chapter.name} h2")).y < 450.0
  }

  expect not tab.overflows_horizontally(css("html")) and not tab.is_visible(css(".chart"))
  tab.click("Chart of yields")
  expect tab.is_visible(css(".chart"))
}

test "on a phone on its side, the whole stage is in the window" {
  set_time_limit(120s)
  (width, height) = each((780, 304), (915, 330), (844, 340))
  tab = open_story()
  tab.resize(width, height)
  tab.press_in("Go to Redraw the blocks", "enter")
  expect tab.count(css(".plot")) == 32
  expect verdict(tab)
    == "No clear winner Bluejay leads by 0.2 bushels, within the noise of 3.8. "
      + "All four are still in the running."
  expect_in_window(tab, [".stage :is(nav, .units, header button, .plot, .verdict)"], width, height)
}

fn expect_whole_stage(tab: BrowserTab, width: Int, height: Int) {
  parts = ".stage :is(nav, .units, header, header button, .field, .soil-key, .findings, .reasons *)"
  expect_in_window(tab, [parts], width, height)
  field = tab.bounding_box(css(".field"))
  expect field.width.is_near(field.height * 2.0, 1.0)
  expect not field.overlaps(tab.bounding_box(css(".findings")))

  // A tag of 10-pixel type is this tall.
  tags = tab.bounding_boxes(css(".tag"))
  expect tags.all(tag => tag.height >= 14.0 and tags.count(other => other.overlaps(tag)) == 1)

  is_shut = not tab.is_visible(css(".drawer"))
  if is_shut { tab.click(css(".findings > button")) }
  expect_in_window(tab, [".drawer", ".drawer :is(.lane, tr, .star-key)"], width, height)
  expect not tab.bounding_box(css(".drawer")).overlaps(tab.bounding_box(css(".units")))
  if is_shut { tab.click(css(".findings > button")) }
}

test "in the lowest windows, every chapter has its whole stage in sight" {
  set_time_limit(180s)
  (width, height) = each((640, 300), (915, 300))

  // Buttons are larger on a touch screen.
  tab = open_story(has_touch_screen: each(false, true))
  tab.resize(width, height)
  for chapter in Chapter.all {
    tab.press_in("Go to {chapter.title}", "enter")
    expect_whole_stage(tab, width, height)
  }
}

test "a window of any height has room for the longest verdict, and for the table" {
  set_time_limit(300s)
  tab = open_reports()
  tab.click("2 fields")
  tab.click(css("#pool .layout-surveyed .title"))
  for _ in 491..501 { tab.click("Previous report") }

  tab.click(tonnes)
  expect verdict(tab).contains("within the noise of 0.1576. Still in the running")
  var rng = random.new(1)
  for height in 300..900 by 15 {
    least = max(640, height + 1)
    width = least + rng.below(if height % 2 == 0 { 200 } else { 1920 - least })
    tab.resize(width, height)
    wait(100ms)
    expect_whole_stage(tab, width, height)
  }
}

test "with five fields, the whole table can be read, with the map too if there's room" {
  set_time_limit(180s)
  (width, height) = each((1280, 800), (1024, 600), (390, 800), (844, 390), (320, 568))
  tab = open_story()
  tab.resize(width, height)
  go_to(tab, :pool)
  tab.click("5 fields")
  for _ in 0..2 { tab.click("Previous report") }

  is_small = width < 1000
  expect tab.is_visible(css(".summary")) != is_small
  if is_small { tab.click("Table of yields") }
  whole = tab.bounding_box(css(".summary"))
  expect whole.overlaps(tab.bounding_box(css(".field"))) == is_small
  expect_in_window(tab, [".field", ".verdict", ".summary", ".star-key"], width, height)
  expect not tab.overflows_horizontally(css("html"))
    and not tab.overflows_horizontally(css(".summary"))

  for at in 1..=7 {
    expect not tab.overflows_horizontally(css(".summary tbody tr:nth-child(4) > :nth-child({at})"))
  }

  // Two more decimal places would make this figure half as wide again, and there's room for that.
  figure = tab.bounding_box(css(".summary tr:nth-child(3) td:last-child .average")).width
  expect tab.texts(css(".summary td:last-child")).has("58.7*")
  expect figure * 1.5 <= tab.bounding_box(css(".summary th:last-child")).width
}

test "in tonnes, the map, the verdict and the table of five fields are in view together" {
  set_time_limit(120s)
  tab = open_story()
  tab.resize(1280, 800)
  go_to(tab, :pool)
  tab.click("5 fields")
  tab.click(tonnes)
  expect_in_window(tab, [".units", ".field", ".verdict", ".summary", ".star-key"], 1280, 800)
  expect not tab.overflows_horizontally(css(".summary"))
}

test "the field stays put as stars and their sentence come and go" {
  set_time_limit(180s)
  (width, height) = each((1280, 800), (1181, 691), (1024, 600), (844, 390), (667, 320), (360, 740))
  tab = open_story()
  tab.resize(width, height)
  go_to(tab, :redraw)
  (field, findings) = (tab.bounding_box(css(".field")), tab.bounding_box(css(".findings")))
  expect findings.y + findings.height <= F64(height)
  for control in ["#redraw .layout-surveyed .title", "#redraw .tools .end"] {
    tab.click(css(control))
    expect not verdict(tab).contains("running")
    expect tab.bounding_box(css(".findings")).height == findings.height
    expect tab.bounding_box(css(".field")).y == field.y
  }
}

// The totals are 5043, 4850, 5393 and 5090, and the noise is 302. Two places give 3.78 and 3.78.
test "the closest calls get three places, which still fit on a phone" {
  set_time_limit(120s)
  tab = open_story()
  tab.resize(360, 740)
  set_dials(tab, patches: 7, edge: 5)
  tab.click(css("#workshop .layout-squares .title"))
  tab.click("Chart of yields")
  height = tab.bounding_box(css(".stage")).height
  for _ in 419..501 { tab.click("Previous field") }

  expect_findings(
    tab,
    ["63.038", "60.625", "67.413*", "63.625"],
    "Cricket wins Cricket leads by 3.788 bushels, beyond the noise of 3.775.",
  )
  expect tab.bounding_box(css(".stage")).height == height
  expect not tab.overflows_horizontally(css(".lane"))
}

// Switches to tonnes and back, and sees that the switch is to hand and that the field stays put.
fn expect_steady_field(tab: BrowserTab, width: Int, height: Int) {
  (field, stage) = (tab.bounding_box(css(".field")), tab.bounding_box(css(".stage")))
  place = caption(tab)
  for unit in [tonnes, bushels] {
    expect_in_window(tab, [".units"], width, height)
    expect not tab.bounding_box(css(".units")).overlaps(field)
    tab.click(unit)
    wait(100ms)
    expect tab.bounding_box(css(".field")) == field and tab.bounding_box(css(".stage")) == stage
    expect caption(tab) == place
    expect not tab.overflows_horizontally(css("html"))
  }
}

test "on any screen the switch is in view beside the field, which doesn't move when it's used" {
  set_time_limit(300s)
  (width, height) = each((1280, 800), (390, 800), (844, 390), (320, 568))
  tab = open_page()
  tab.resize(width, height)
  tab.click("Plant your field")
  expect_steady_field(tab, width, height)
  tab.click("Harvest the field")
  wait(2s)
  expect_steady_field(tab, width, height)
  tab.click("Name Bluejay")
  wait(100ms)
  expect_steady_field(tab, width, height)
  for chapter in Chapter.all[1..] {
    go_to(tab, chapter)
    expect_steady_field(tab, width, height)
  }
}

// The totals of 16 plots are 8847, 8515, 9328 and 8954, and the noise is 375. Three places would
// give 0.158 and 0.158.
test "the closest calls take four places in tonnes, which move nothing and still fit" {
  set_time_limit(300s)
  (width, height) = each((1280, 800), (1181, 691), (390, 800), (844, 390), (320, 568))
  tab = open_story()
  tab.resize(width, height)
  go_to(tab, :pool)
  tab.click("2 fields")
  tab.click(css("#pool .layout-surveyed .title"))
  for _ in 491..501 { tab.click("Previous report") }

  if width < 1000 { tab.click("Table of yields") }
  expect_steady_field(tab, width, height)
  tab.click(tonnes)
  expect verdict(tab).contains("Cricket leads by 0.1572 tonnes, within the noise of 0.1576.")
  expect tab.texts(css(".summary td:last-child")).join(" ")
    == "3.7185 3.5790 3.9207* 3.7635* 0.1576"

  // A report has room for five fields, and so for a figure as long as this in each of six columns.
  figure = tab.bounding_box(css(".summary tr:nth-child(3) td:last-child .average")).width
  tab.click("5 fields")
  expect figure <= tab.bounding_box(css(".summary th:last-child")).width
}
