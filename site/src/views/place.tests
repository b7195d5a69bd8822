import random
import test_tabs { BrowserTab, becomes_true, css, wait }
import ../rules/story { Chapter }
import ../steps {
  caption, fence_in, go_to, harvest_and_name, open_page, open_story, progress, scroll, staged,
  step_on, verdict,
}

with test_tabs

test "scrolling adds repeated plots, and scrolling back takes them away" {
  set_time_limit(120s)
  tab = open_story()
  tab.scroll_by(css(".field"), 0.0, 1600.0)
  expect becomes_true(2s, () => tab.count(css(".plot")) == 16)
  tab.scroll_by(css(".field"), 0.0, -1600.0)
  expect becomes_true(2s, () => caption(tab) == "Your field · Four big plots")
  expect tab.count(css(".plot")) == 4
}

test "after a last look at the streak's scores, she scrolls on and can draw" {
  set_time_limit(120s)
  tab = open_story()
  go_to(tab, :streak)
  scroll(tab, 330.0)
  expect caption(tab) == "Field 1 of 500 · Your blocks"
  tab.click(css("#streak .layout-shuffled .title"))
  scroll(tab, 10.0)
  expect caption(tab) == "Field 1 of 500 · 32 plots, shuffled"
  scroll(tab, tab.bounding_box(css("#redraw")).y)
  expect caption(tab) == "Field 1 of 500 · Your blocks" and tab.count(css(".pad")) == 1
}

test "however she scrolls and clicks, the stage shows a chapter that's in the window" {
  set_time_limit(180s)
  (width, height) = each((1280, 800), (820, 1180))
  tab = open_story()
  tab.resize(width, height)
  go_to(tab, :again)

  var rng = random.new(width), clicks = 0
  for _ in 0..50 {
    scroll(tab, (rng.float() - 0.35) * F64(height))
    chapter = staged(tab)
    box = tab.bounding_box(css("#{chapter.name}"))
    expect box.y < F64(height) and box.y + box.height > 0.0
    if chapter == :workshop { break }

    // She clicks on another chapter's score whenever one shows.
    top = if width < height { tab.bounding_box(css(".stage")).height } else { 0.0 }
    for other in Chapter.all[1..].filter(other => (Int(other) - Int(chapter)).abs() == 1) {
      nearer = if Int(other) < Int(chapter) {
        "last-child button.right"
      } else {
        "first-child .title"
      }

      control = css("#{other.name} .score:{nearer}")
      at = tab.bounding_box(control)
      if at.y < top or at.y + at.height > F64(height) { continue }
      tab.click(control)
      expect staged(tab) == other
      clicks += 1
    }
  }

  expect clicks > 0
}

fn resize(tab: BrowserTab, size: (Int, Int)) {
  tab.resize(size.0, size.1)
  wait(100ms)
}

fn open_at(size: (Int, Int)) -> BrowserTab {
  tab = open_story()
  resize(tab, size)
  tab
}

// How much of the window's room for words this part of the page takes up, from 0 to 1.
fn share_of_view(tab: BrowserTab, part: Str, size: (Int, Int)) -> F64 {
  (box, stage) = (tab.bounding_box(css(part)), tab.bounding_box(css(".stage")))
  top = if part.starts_with("#") and stage.x < box.x { stage.height } else { 0.0 }
  (min(box.y + box.height, F64(size.1)) - max(box.y, top)) / (F64(size.1) - top)
}

test "turning a phone or resizing a window keeps her field, and scrolling carries on from there" {
  set_time_limit(180s)
  sizes: List<(Int, Int)> = each(
    [(390, 800), (844, 390), (390, 800)],
    [(1280, 800), (1280, 900), (1920, 1000), (1024, 640)],
  )

  tab = open_at(sizes[0])
  go_to(tab, :redraw)
  tab.click(css("#redraw .layout-surveyed .title"))
  for _ in 1..8 { step_on(tab) }

  for size in sizes[1..] {
    resize(tab, size)
    for pixels in [0.0, 10.0, -20.0, 10.0] {
      scroll(tab, pixels)
      expect caption(tab) == "Field 8 of 500 · Our surveyor's blocks"
      expect verdict(tab) == "Cricket wins Cricket leads by 5.5 bushels, beyond the noise of 4.2."
      expect share_of_view(tab, "#redraw", size) > 0.9
    }
  }

  while staged(tab) == :redraw { scroll(tab, 100.0) }

  expect staged(tab) == :pool
}

test "turning a phone keeps her report, and the field that's on the map" {
  set_time_limit(120s)
  tab = open_at((390, 844))
  go_to(tab, :pool)
  tab.click("2 fields")
  for _ in 1..6 { step_on(tab) }

  tab.click("Table of yields")
  tab.click("Field 7")
  for size in [(844, 390), (390, 844)] {
    resize(tab, size)
    expect caption(tab) == "Report 6 of 500 · Your blocks · Field 7"
    expect verdict(tab) == "Cricket wins Cricket leads by 6.9 bushels, beyond the noise of 4.3."
  }
}

test "each chapter stays on the stage through both turns, and so does a half-drawn block" {
  set_time_limit(180s)
  tab = open_at((390, 844))
  for chapter in Chapter.all {
    go_to(tab, chapter)
    if chapter == :redraw { fence_in(tab, [0, 1]) }
    for size in [(844, 390), (390, 844)] {
      resize(tab, size)
      expect staged(tab) == chapter and share_of_view(tab, "#{chapter.name}", size) > 0.9
      if chapter == :redraw { expect progress(tab).contains("2 of 4 plots picked") }
    }
  }
}

fn random_size(edit rng: random.Rng) -> (Int, Int) {
  match rng.below(3) {
    0 => (360 + rng.below(470), 640 + rng.below(560))
    1 => (640 + rng.below(300), 300 + rng.below(130))
    _ => (1000 + rng.below(920), 500 + rng.below(600))
  }
}

test "wherever she has scrolled to, no change of size changes the stage or takes away its words" {
  set_time_limit(300s)
  var rng = random.new(each(1, 2))
  var size = random_size(edit rng)
  tab = open_at(size)
  for chapter in Chapter.all[1..] {
    tab.press_in("Go to {chapter.title}", "enter")
    scroll(tab, (rng.float() - 0.6) * F64(size.1))
    if staged(tab) != :plant { step_on(tab) }
    before = (staged(tab), caption(tab), verdict(tab))
    for _ in 0..3 {
      size = random_size(edit rng)
      resize(tab, size)
      for pixels in [10.0, -20.0, 10.0] {
        scroll(tab, pixels)
        expect (staged(tab), caption(tab), verdict(tab)) == before
      }

      expect share_of_view(tab, "#{before.0.name}", size) > 0.6
    }
  }
}

test "she stays on the cover, on the closing words, or on a trial that she hasn't harvested" {
  set_time_limit(180s)
  part = each(".cover", ".ending", "#plant")
  tab = open_page()
  if part == ".ending" { harvest_and_name(tab, "Bluejay") }
  tab.scroll_by(css(".caption"), 0.0, tab.bounding_box(css(part)).y)
  for size in [(390, 800), (844, 390), (390, 800), (1920, 1000), (780, 304), (1280, 800)] {
    resize(tab, size)
    expect share_of_view(tab, part, size) > 0.6
  }
}

// Here the bars change the chapters' heights too, as they do in only some phones' browsers.
test "as a phone's bars come and go, the words move only as she scrolls, and the chapters keep up" {
  set_time_limit(300s)
  (width, height) = each((390, 744), (844, 334))
  tab = open_at((width, height))
  go_to(tab, :noise)
  var step = 0
  while staged(tab) != :shuffle {
    chapter = staged(tab)
    box = tab.bounding_box(css("#{chapter.name}"))
    expect box.y + box.height > F64(height) * 0.65 - 80.0
    step += 1
    resize(tab, (width, height + step % 2 * 56))
    expect staged(tab) == chapter
    scroll(tab, 25.0)
    expect tab.bounding_box(css("#{chapter.name}")).y.is_near(box.y - 25.0, 1.0)
    expect Int(staged(tab)) - Int(chapter) is 0 | 1
  }
}
