import test_tabs { css, wait }
import ../steps { go_to, open_story }

with test_tabs

test "a score that has scrolled behind the dials comes out when it gets the focus" {
  set_time_limit(120s)
  tab = open_story()
  go_to(tab, :workshop)
  title = css("#workshop .layout-squares .title")
  tab.focus(css("#workshop .layout-squares button.right"))
  tab.scroll_by(css(".caption"), 0.0, tab.bounding_box(title).y - 50.0)
  tab.press("shift+tab")
  wait(100ms)
  dials = tab.bounding_box(css(".dials"))
  expect tab.is_focused(title) and tab.bounding_box(title).y >= dials.y + dials.height
}

test "going back through the story by keyboard, the focus is never behind the dials or the stage" {
  set_time_limit(300s)
  (width, height) = each((1280, 620), (375, 667))
  tab = open_story()
  tab.resize(width, height)
  tab.focus(css("summary"))
  while tab.count(css("#again :focus")) == 0 {
    tab.press("shift+tab")
    focus = tab.bounding_box(css(":focus"))
    (x, y) = (focus.x + focus.width / 2.0, focus.y + focus.height / 2.0)
    expect 0.0 < y < F64(height)
    for cover in [".dials", ".stage"] {
      box = tab.bounding_box(css(cover))
      if 0.0 < x - box.x < box.width and 0.0 < y - box.y < box.height {
        expect tab.count(css("{cover} :focus")) == 1
      }
    }
  }
}
