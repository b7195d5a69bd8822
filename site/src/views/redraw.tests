import test_tabs { css }
import ../rules/story { Chapter }
import ../steps { go_to, harvest_and_name, open_page, open_story, press_all, shows_block, staged }

with test_tabs

test "the tools that float over a later chapter can be clicked too" {
  set_time_limit(120s)
  chapter = each(Chapter.pool, Chapter.workshop)
  tab = open_story()
  tab.click(css("#{chapter.name} .layout-drawn .title"))
  press_all(tab, "t")
  tab.click("Rows")
  expect shows_block(tab, [0, 1, 2, 3]) and staged(tab) == chapter
}

test "the chapter names the keys, but on a phone only once a key is pressed" {
  set_time_limit(120s)
  is_phone = each(false, true)
  tab = open_page(has_touch_screen: is_phone)
  tab.resize(390, 800)
  harvest_and_name(tab, "Amber")
  go_to(tab, :redraw)
  expect tab.is_visible(css("#redraw .keys")) != is_phone
  press_all(tab, "tab")
  expect tab.texts(css("#redraw .keys")) == [
    "P goes to the plots, and T to these tools. Arrows move, Space picks, and Esc drops the picks.",
  ]
}
