import test_tabs { css, open_tab, role, wait }
import ./steps { open_story }

with test_tabs

test "the soil and the rest of the story stay hidden until she has named a winner" {
  set_time_limit(120s)
  tab = open_tab("/")
  soil = role(:img, "Map of the soil")
  later = css(".chapter:not(#plant), .ending, .stage nav")
  always(
    () => tab.count(soil) == 0 and tab.count(role(:table)) == 0 and tab.count(later) == 0,
    () => {
      tab.click("Harvest the field")
      wait(5s)
    },
  )

  tab.click("Name Amber")
  expect tab.is_visible(soil) and tab.is_visible(role(:table)) and tab.count(later) == 12
}

test "the story stands up to random use" {
  set_time_limit(120s)
  open_story().run_random_steps(40)
}
