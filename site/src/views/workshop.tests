import test_tabs { css, wait }
import ../steps { go_to, open_story }

with test_tabs

test "a score that has scrolled behind the dials comes out when it gets the focus" {
  set_time_limit(120s)
  tab = open_story()
  go_to(tab, :workshop)
  title = css("#workshop .layout-squares .title")
  tab.focus(css("#workshop .layout-squares button.right"))
  tab.scroll_by(css(".caption"), 0.0, tab.bounding_box(title).y - 50.0)
  tab.press("shift+tab")
  wait(100ms)
  dials = tab.bounding_box(css(".dials"))
  expect tab.is_focused(title) and tab.bounding_box(title).y >= dials.y + dials.height
}
