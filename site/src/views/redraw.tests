import test_tabs { BrowserTab, css, wait }
import ../rules/story { Chapter }
import ../steps { caption, counts, go_to, open_story, shows_block, sown }

with test_tabs

fn press_all(tab: BrowserTab, keys: Str) {
  for key in keys.words() { tab.press(key) }

  wait(100ms)
}

fn is_staged(tab: BrowserTab, title: Str) -> Bool {
  tab.attribute("Go to {title}", "aria-current") == "true"
}

test "by the keyboard alone, she fences a block, undoes it and goes back to the plots" {
  set_time_limit(120s)
  tab = open_story()
  tab.press_in("Go to Redraw the blocks", "enter")
  always(
    () => is_staged(tab, "Redraw the blocks"),
    () => {
      press_all(tab, "tab tab tab tab space right space right space right space")
      expect shows_block(tab, [0, 1, 2, 3])
      press_all(tab, "t")
      expect tab.is_focused("Undo")
      press_all(tab, "enter p")
      expect tab.is_focused(css("#cell-3"))
    },
  )

  expect tab.count(css(".rail")) == 8 and shows_block(tab, [0, 1, 8, 9])
  expect counts(tab, "#redraw .layout-drawn") == [79, 383, 38, 0]
}

// Whether what has the focus is in the window, and isn't behind the stage.
fn can_see_focus(tab: BrowserTab, window_height: Int) -> Bool {
  focus = tab.bounding_box(css(":focus"))
  is_clear =
    tab.count(css(".stage :focus")) == 1 or not focus.overlaps(tab.bounding_box(css(".stage")))
  is_clear and -1.0 < focus.y < F64(window_height) - focus.height + 1.0
}

test "wherever she can draw, a key goes to the tools and a key comes back, and nothing is lost" {
  set_time_limit(300s)
  (width, height) = each((1280, 800), (375, 667), (667, 320))
  tab = open_story()
  tab.resize(width, height)
  for chapter in Chapter.all.filter(chapter => chapter.layouts().has(:drawn)) {
    // The chapter is on the stage for as long as a line 65% of the way down the window is in it.
    for share in [0.02, 0.35, 0.7] {
      tab.click(css("#{chapter.name} .layout-drawn .title"))
      box = tab.bounding_box(css("#{chapter.name}"))
      tab.scroll_by(css(".caption"), 0.0, box.y + box.height * share - F64(height) * 0.65)
      tab.click("Next field")
      tab.press_in(css("#cell-9"), "escape")
      press_all(tab, "space right space")
      before = (caption(tab), sown(tab))
      always(
        () => is_staged(tab, chapter.title),
        () => {
          press_all(tab, "t")
          expect tab.is_focused("Undo") and can_see_focus(tab, height)
          press_all(tab, "p")
          expect tab.is_focused(css("#cell-10")) and can_see_focus(tab, height)
          expect tab.count(css(".pad [aria-pressed=true]")) == 2

          // Using a tool keeps the chapter too.
          press_all(tab, "right space right space t enter p")
          expect tab.is_focused(css("#cell-12"))
        },
      )

      expect (caption(tab), sown(tab)) == before
    }
  }
}
