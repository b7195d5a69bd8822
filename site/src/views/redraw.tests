import test_tabs { css }
import ../rules/story { Chapter }
import ../steps {
  can_see_focus, caption, counts, go_to, harvest_and_name, open_page, open_story, picked, press_all,
  shows_block, sown, staged, step_on,
}

with test_tabs

// Its label would match its tooltip too, which shows while it has the focus.
const undo_button = css("[aria-label=Undo]")

test "by the keyboard alone, she fences a block, undoes it and goes back to the plots" {
  set_time_limit(120s)
  tab = open_story()
  tab.press_in("Go to Redraw the blocks", "enter")
  always(
    () => staged(tab) == :redraw,
    () => {
      press_all(tab, "p space right space right space right space")
      expect shows_block(tab, [0, 1, 2, 3])
      press_all(tab, "t")
      expect tab.is_focused(undo_button)
      press_all(tab, "enter p")
      expect tab.is_focused(css("#cell-3"))
    },
  )

  expect tab.count(css(".rail")) == 8 and shows_block(tab, [0, 1, 8, 9])
  expect counts(tab, "#redraw .layout-drawn") == [79, 383, 38, 0]
}

test "wherever she can draw, a key goes to the tools and a key comes back, and nothing is lost" {
  set_time_limit(300s)
  (width, height) = each((1280, 800), (375, 667), (667, 320))
  tab = open_story()
  tab.resize(width, height)
  for chapter in Chapter.all.filter(chapter => chapter.layouts().has(:drawn)) {
    // The chapter is on the stage for as long as a line 65% of the way down the window is in it.
    for share in [0.02, 0.35, 0.7] {
      tab.click(css("#{chapter.name} .layout-drawn .title"))
      box = tab.bounding_box(css("#{chapter.name}"))
      tab.scroll_by(css(".caption"), 0.0, box.y + box.height * share - F64(height) * 0.65)
      step_on(tab)
      tab.press_in(css("#cell-9"), "escape")
      press_all(tab, "space right space")
      before = (caption(tab), sown(tab))
      always(
        () => staged(tab) == chapter,
        () => {
          press_all(tab, "t")
          expect tab.is_focused(undo_button) and can_see_focus(tab, height)
          press_all(tab, "p")
          expect tab.is_focused(css("#cell-10")) and can_see_focus(tab, height)
          expect picked(tab) == 2

          // Using a tool keeps the chapter too.
          press_all(tab, "right space right space t enter p")
          expect tab.is_focused(css("#cell-12"))
        },
      )

      expect (caption(tab), sown(tab)) == before
    }
  }
}

test "the keys work only where she can draw, and P brings her blocks back on the stage" {
  set_time_limit(120s)
  tab = open_story()
  tab.press_in("Go to Compare neighbors", "enter")
  press_all(tab, "t p")
  expect staged(tab) == :block and tab.is_focused(css("#block h2"))
  go_to(tab, :redraw)
  tab.click(css("#redraw .layout-surveyed .title"))
  press_all(tab, "t enter ctrl+p")
  expect caption(tab) == "Field 1 of 500 · Our surveyor's blocks" and tab.is_focused(undo_button)
  press_all(tab, "p")
  expect caption(tab) == "Field 1 of 500 · Your blocks" and tab.is_focused(css("#cell-0"))
}

test "among the reports, the keys keep the chapter and the report, whichever layout is shown" {
  set_time_limit(120s)
  tab = open_story()
  go_to(tab, :pool)
  step_on(tab)
  tab.click(css("#pool .layout-surveyed .title"))
  press_all(tab, "t")
  expect tab.is_focused(undo_button) and staged(tab) == :pool
  press_all(tab, "p")
  expect caption(tab).starts_with("Report 2 of 500 · Your blocks")
    and tab.is_focused(css("#cell-0"))
}

test "the tools that float over a later chapter can be clicked too" {
  set_time_limit(120s)
  chapter = each(Chapter.pool, Chapter.workshop)
  tab = open_story()
  tab.click(css("#{chapter.name} .layout-drawn .title"))
  press_all(tab, "t")
  tab.click("Rows")
  expect shows_block(tab, [0, 1, 2, 3]) and staged(tab) == chapter
}

test "the chapter names the keys, but on a phone only once a key is pressed" {
  set_time_limit(120s)
  is_phone = each(false, true)
  tab = open_page(has_touch_screen: is_phone)
  tab.resize(390, 800)
  harvest_and_name(tab, "Amber")
  go_to(tab, :redraw)
  expect tab.is_visible(css("#redraw .keys")) != is_phone
  press_all(tab, "tab")
  expect tab.texts(css("#redraw .keys")) == [
    "P goes to the plots, and T to these tools. Arrows move, Space picks, and Esc drops the picks.",
  ]
}
