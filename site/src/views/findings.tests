import test_tabs { BrowserTab, css }
import ../steps { go_to, open_story, yields }

with test_tabs

// Where the middle or an edge of something is, as read off the chart's own ticks.
fn reading(tab: BrowserTab, selector: Str, along: F64 = 0.5) -> F64 {
  fifty = tab.bounding_box(css(".tick", text: "50")).x
  seventy = tab.bounding_box(css(".tick", text: "70")).x
  box = tab.bounding_box(css(selector))
  50.0 + (box.x + box.width * along - fifty) / (seventy - fifty) * 20.0
}

test "before the chapter on noise, the stage only says which wheat is on top" {
  set_time_limit(120s)
  tab = open_story()
  expect tab.texts(css(".verdict")) == ["Bluejay is on top It leads by 7.8 bushels."]
  expect tab.count(css(".chart .noise")) == 0
}

// The averages and the noise were worked out separately from these yields.
test "the chart and the verdict follow from the yields on the plots" {
  set_time_limit(120s)
  tab = open_story()
  go_to(tab, :noise)
  expect yields(tab) == [
    541, 582, 568, 564, 598, 622, 654, 654, 743, 675, 750, 649, 660, 653, 724, 704,
    532, 528, 554, 527, 575, 606, 623, 562, 655, 609, 622, 564, 641, 608, 618, 571,
  ]

  expect tab.texts(css(".average")) == ["61.8", "61.0", "63.9", "59.9"]
  expect tab.texts(css(".verdict"))
    == ["No clear winner Cricket leads by 2.1 bushels, within the noise of 6.4."]
  expect reading(tab, ".wheat-amber .grain:first-child").is_near(54.1, 0.1)
  expect reading(tab, ".wheat-cricket .mean").is_near(63.9, 0.1)
  expect reading(tab, ".chart .noise", along: 0.0).is_near(61.8, 0.1)
  expect reading(tab, ".chart .noise", along: 1.0).is_near(61.8 + 6.4, 0.1)
}

// These were worked out separately too. Without the blocks, the noise would be twice as wide.
test "in blocks, the chart and the verdict both take the blocks out of the noise" {
  set_time_limit(120s)
  tab = open_story()
  go_to(tab, :block)
  expect yields(tab) == [
    528, 531, 609, 587, 632, 649, 654, 593, 710, 733, 725, 649, 684, 653, 700, 704,
    532, 528, 572, 509, 567, 573, 656, 570, 569, 572, 695, 614, 618, 568, 681, 571,
  ]

  expect tab.texts(css(".verdict"))
    == ["Cricket wins Cricket leads by 5.7 bushels, beyond the noise of 3.1."]
  expect reading(tab, ".chart .noise", along: 0.0).is_near(60.5, 0.1)
  expect reading(tab, ".chart .noise", along: 1.0).is_near(60.5 + 3.05, 0.1)
}

test "a winner's bar is clear of the band" {
  set_time_limit(120s)
  tab = open_story()
  go_to(tab, :noise)
  tab.click(css("#noise button.right"))
  expect tab.texts(css(".verdict b")) == ["Cricket wins"]
  expect reading(tab, ".wheat-cricket .mean") > reading(tab, ".chart .noise", along: 1.0)
}

test "a band of noise that's wider than the plots' spread is drawn to its end" {
  set_time_limit(120s)
  tab = open_story()
  go_to(tab, :redraw)
  tab.click("Clear")
  for cell in [0, 8, 16, 24, 4, 12, 20, 28] { tab.click(css("#cell-{cell}")) }

  tab.click("Next field")
  expect tab.texts(css(".average")) == ["58.8", "49.9", "57.9", "56.7"]
  expect tab.has_text(css(".verdict"), "within the noise of 26.8.")
  expect reading(tab, ".chart .noise", along: 1.0).is_near(57.9 + 26.8, 0.15)
}
