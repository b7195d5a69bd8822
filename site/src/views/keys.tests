import test_tabs { BrowserTab, css, open_tab }
import ../rules/story { Chapter }
import ../steps {
  can_see_focus, caption, counts, go_to, open_story, picked, press_all, scroll, shows_block, sown,
  staged, step_on, tonnes, verdict,
}

with test_tabs

fn tab_to(tab: BrowserTab, target: Str, chapter: Chapter) {
  for _ in 0..20 {
    if tab.is_focused(target) { break }
    press_all(tab, "tab")
    expect staged(tab) == chapter
  }

  expect tab.is_focused(target)
}

test "with no pointer, she goes from a count to the switch and back, and keeps her field" {
  set_time_limit(120s)
  tab = open_story()
  tab.press_in("Go to Redraw the blocks", "enter")
  tab_to(tab, css("#redraw .layout-surveyed .title"), :redraw)
  press_all(tab, "enter tab enter enter enter enter")
  count = css("#redraw button", text: "252 right winner")
  expect tab.is_focused(count)
  press_all(tab, "u")
  expect tab.is_focused(tonnes)
  press_all(tab, "enter u")
  expect tab.is_focused(count) and caption(tab) == "Field 8 of 500 · Our surveyor's blocks"
  expect verdict(tab) == "Cricket wins Cricket leads by 0.37 tonnes, beyond the noise of 0.28."
}

test "from the trail, Tab leads to the last chapter's dials, and the switch is a key away" {
  set_time_limit(120s)
  tab = open_story()
  tab.press_in("Go to Now you be the ground", "enter")
  tab_to(tab, "Patches", :workshop)
  press_all(tab, "u enter u")
  expect tab.is_focused("Patches") and tab.texts(css(".dials .muted"))[0] == "0.40 t"
  expect staged(tab) == :workshop
}

fn expect_round_trip(tab: BrowserTab, window_height: Int) {
  before = (tab.name_of(css(":focus")), staged(tab), caption(tab))
  was_in_sight = can_see_focus(tab, window_height)
  press_all(tab, "u")
  expect tab.count(css(".units :focus")) == 1 and can_see_focus(tab, window_height)
  press_all(tab, "u")
  expect (tab.name_of(css(":focus")), staged(tab), caption(tab)) == before
  expect can_see_focus(tab, window_height) == was_in_sight
}

test "Tab visits each control of a chosen chapter, and each is a key from the switch" {
  set_time_limit(600s)
  (width, height) = each((1280, 800), (375, 667), (844, 390))
  tab = open_story()
  tab.resize(width, height)
  for chapter in Chapter.all[1..] {
    tab.press_in("Go to {chapter.title}", "enter")
    step_on(tab)
    tab.press_in("Go to {chapter.title}", "enter")
    place = caption(tab)
    for _ in 0..tab.count(css("#{chapter.name} :is(button:enabled, input)")) {
      press_all(tab, "tab")
      expect tab.count(css("#{chapter.name} :focus")) == 1 and can_see_focus(tab, height)
      expect staged(tab) == chapter and caption(tab) == place
      expect_round_trip(tab, height)
    }
  }
}

test "Tab goes on from the switch, through the stage, to the chapter that's on it" {
  set_time_limit(300s)
  (width, height) = each((1280, 800), (844, 390))
  tab = open_story()
  tab.resize(width, height)
  for chapter in Chapter.all[1..] {
    go_to(tab, chapter)
    tab.focus(tonnes)
    while tab.count(css(".stage :focus")) == 1 { tab.press("tab") }

    expect tab.count(css("#{chapter.name} :focus")) == 1 and staged(tab) == chapter
  }
}

test "the trip keeps the stage from a control that's out of sight, or isn't in its chapter" {
  set_time_limit(180s)
  tab = open_story()
  tab.press_in("Shuffle again", "enter")
  scroll(tab, tab.bounding_box(css("#pool")).y)
  step = css(".stage header [aria-label^=Next]")
  expect staged(tab) == :pool and tab.is_focused("Shuffle again")
  expect_round_trip(tab, 800)
  tab.press_in(step, "enter")

  // A plot, and then the tools that float over this chapter.
  for keys in ["p right space", "t"] {
    press_all(tab, keys)
    expect_round_trip(tab, 800)
  }

  expect caption(tab).starts_with("Report 2") and picked(tab) == 1
  tab.press_in(css("summary"), "enter")
  press_all(tab, "")
  expect_round_trip(tab, 800)
}

test "holding U down goes to the switch once, and stays there" {
  set_time_limit(120s)
  tab = open_story()
  tab.key_down("u")
  tab.key_repeat("u")
  tab.key_up("u")
  expect tab.is_focused(tonnes)
}

test "the page names the key, in her first trial and beside the switch" {
  set_time_limit(120s)
  tab = open_tab("/")
  expect tab.texts(css(".keys"))
    == ["U", "U goes to the unit switch from anywhere, and back again."]

  // With no control to go back to, she goes to the start of the chapter.
  press_all(tab, "u enter")
  expect tab.attribute(tonnes, "aria-pressed") == "true" and can_see_focus(tab, 800)
  press_all(tab, "u tab")
  expect tab.is_focused("Harvest the field")
}

// Its label would match its tooltip too, which shows while it has the focus.
const undo_button = css("[aria-label=Undo]")

test "by the keyboard alone, she fences a block, undoes it and goes back to the plots" {
  set_time_limit(120s)
  tab = open_story()
  tab.press_in("Go to Redraw the blocks", "enter")
  always(
    () => staged(tab) == :redraw,
    () => {
      press_all(tab, "p space right space right space right space")
      expect shows_block(tab, [0, 1, 2, 3])
      press_all(tab, "t")
      expect tab.is_focused(undo_button)
      press_all(tab, "enter p")
      expect tab.is_focused(css("#cell-3"))
    },
  )

  expect tab.count(css(".rail")) == 8 and shows_block(tab, [0, 1, 8, 9])
  expect counts(tab, "#redraw .layout-drawn") == [79, 383, 38, 0]
}

test "wherever she can draw, a key goes to the tools and a key comes back, and nothing is lost" {
  set_time_limit(300s)
  (width, height) = each((1280, 800), (375, 667), (667, 320))
  tab = open_story()
  tab.resize(width, height)
  for chapter in Chapter.all.filter(chapter => chapter.layouts().has(:drawn)) {
    // The chapter is on the stage for as long as a line 65% of the way down the window is in it.
    for share in [0.02, 0.35, 0.7] {
      tab.click(css("#{chapter.name} .layout-drawn .title"))
      box = tab.bounding_box(css("#{chapter.name}"))
      tab.scroll_by(css(".caption"), 0.0, box.y + box.height * share - F64(height) * 0.65)
      step_on(tab)
      tab.press_in(css("#cell-9"), "escape")
      press_all(tab, "space right space")
      before = (caption(tab), sown(tab))
      always(
        () => staged(tab) == chapter,
        () => {
          press_all(tab, "t")
          expect tab.is_focused(undo_button) and can_see_focus(tab, height)
          press_all(tab, "p")
          expect tab.is_focused(css("#cell-10")) and can_see_focus(tab, height)
          expect picked(tab) == 2

          // Using a tool keeps the chapter too.
          press_all(tab, "right space right space t enter p")
          expect tab.is_focused(css("#cell-12"))
        },
      )

      expect (caption(tab), sown(tab)) == before
    }
  }
}

test "the keys work only where she can draw, and P brings her blocks back on the stage" {
  set_time_limit(120s)
  tab = open_story()
  tab.press_in("Go to Compare neighbors", "enter")
  press_all(tab, "t p")
  expect staged(tab) == :block and tab.is_focused(css("#block h2"))
  go_to(tab, :redraw)
  tab.click(css("#redraw .layout-surveyed .title"))
  press_all(tab, "t enter ctrl+p")
  expect caption(tab) == "Field 1 of 500 · Our surveyor's blocks" and tab.is_focused(undo_button)
  press_all(tab, "p")
  expect caption(tab) == "Field 1 of 500 · Your blocks" and tab.is_focused(css("#cell-0"))
}

test "among the reports, the keys keep the chapter and the report, whichever layout is shown" {
  set_time_limit(120s)
  tab = open_story()
  go_to(tab, :pool)
  step_on(tab)
  tab.click(css("#pool .layout-surveyed .title"))
  press_all(tab, "t")
  expect tab.is_focused(undo_button) and staged(tab) == :pool
  press_all(tab, "p")
  expect caption(tab).starts_with("Report 2 of 500 · Your blocks")
    and tab.is_focused(css("#cell-0"))
}
