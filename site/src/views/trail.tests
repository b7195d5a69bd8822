import random
import test_tabs { css }
import ../rules/story { Chapter }
import ../steps { caption, go_to, open_story, scroll, staged }

with test_tabs

test "after a last look at the streak's scores, she scrolls on and can draw" {
  set_time_limit(120s)
  tab = open_story()
  go_to(tab, :streak)
  scroll(tab, 330.0)
  expect caption(tab) == "Field 1 of 500 · Your blocks"
  tab.click(css("#streak .layout-shuffled .title"))
  scroll(tab, 10.0)
  expect caption(tab) == "Field 1 of 500 · 32 plots, shuffled"
  scroll(tab, tab.bounding_box(css("#redraw")).y)
  expect caption(tab) == "Field 1 of 500 · Your blocks" and tab.count(css(".pad")) == 1
}

test "however she scrolls and clicks, the stage shows a chapter that's in the window" {
  set_time_limit(180s)
  (width, height) = each((1280, 800), (820, 1180))
  tab = open_story()
  tab.resize(width, height)
  go_to(tab, :again)

  var rng = random.new(width), clicks = 0
  for _ in 0..50 {
    scroll(tab, (rng.float() - 0.35) * F64(height))
    chapter = staged(tab)
    box = tab.bounding_box(css("#{chapter.name}"))
    expect box.y < F64(height) and box.y + box.height > 0.0
    if chapter == :workshop { break }

    // She clicks on another chapter's score whenever one shows.
    top = if width < height { tab.bounding_box(css(".stage")).height } else { 0.0 }
    for other in Chapter.all[1..].filter(other => (Int(other) - Int(chapter)).abs() == 1) {
      nearer = if Int(other) < Int(chapter) {
        "last-child button.right"
      } else {
        "first-child .title"
      }

      control = css("#{other.name} .score:{nearer}")
      at = tab.bounding_box(control)
      if at.y < top or at.y + at.height > F64(height) { continue }
      tab.click(control)
      expect staged(tab) == other
      clicks += 1
    }
  }

  expect clicks > 0
}
