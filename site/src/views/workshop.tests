import test_tabs { css }
import ../steps { caption, counts, expect_in_window, go_to, open_story, press_all }

with test_tabs

test "the last chapter opens on the pattern being fooled, in view with the dials" {
  set_time_limit(120s)
  tab = open_story()
  tab.resize(1280, 800)
  go_to(tab, :workshop)
  expect caption(tab) == "Field 1 of 500 · 32 plots in a pattern" and tab.is_visible("Fooled")
  expect tab.texts(css(".average")) == ["68.4*", "59.9", "64.1", "59.7"]
  expect tab.texts(css("#workshop .title"))[..2]
    == ["32 plots in a pattern 24% clear and wrong", "Square blocks 0% clear and wrong"]
  expect tab.texts(css("#workshop .rate")).count(rate => rate.ends_with("clear and wrong")) == 4
  expect counts(tab, "#workshop")[..8] == [118, 46, 215, 121, 147, 331, 22, 0]
  expect_in_window(tab, [".dials", "#workshop .layout-tidy"], 1280, 800)
}

test "a score that has scrolled behind the dials comes out when it gets the focus" {
  set_time_limit(120s)
  tab = open_story()
  go_to(tab, :workshop)
  title = css("#workshop .layout-squares .title")
  tab.focus(css("#workshop .layout-squares button.right"))
  tab.scroll_by(css(".caption"), 0.0, tab.bounding_box(title).y - 50.0)
  press_all(tab, "shift+tab")
  dials = tab.bounding_box(css(".dials"))
  expect tab.is_focused(title) and tab.bounding_box(title).y >= dials.y + dials.height
}

test "going back through the story by keyboard, the focus is never behind the dials or the stage" {
  set_time_limit(300s)
  (width, height) = each((1280, 620), (375, 667))
  tab = open_story()
  tab.resize(width, height)
  tab.focus(css("summary"))
  while tab.count(css("#again :focus")) == 0 {
    tab.press("shift+tab")
    focus = tab.bounding_box(css(":focus"))
    (x, y) = (focus.x + focus.width / 2.0, focus.y + focus.height / 2.0)
    expect 0.0 < y < F64(height)
    for cover in [".dials", ".stage"] {
      box = tab.bounding_box(css(cover))
      if 0.0 < x - box.x < box.width and 0.0 < y - box.y < box.height {
        expect tab.count(css("{cover} :focus")) == 1
      }
    }
  }
}
