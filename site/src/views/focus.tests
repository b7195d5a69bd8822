import test_tabs { BrowserTab, css }
import ../rules/story { Chapter }
import ../steps { caption, open_story, press_all, staged, verdict }

with test_tabs

const tonnes = css(".units button", text: "t/ha")

fn tab_to(tab: BrowserTab, target: Str, chapter: Chapter) {
  for _ in 0..20 {
    if tab.is_focused(target) { break }
    press_all(tab, "tab")
    expect staged(tab) == chapter
  }

  expect tab.is_focused(target)
}

test "with no pointer, she goes from a count to the switch and back, and keeps her field" {
  set_time_limit(120s)
  tab = open_story()
  tab.press_in("Go to Redraw the blocks", "enter")
  tab_to(tab, css("#redraw .layout-surveyed .title"), :redraw)
  press_all(tab, "enter tab enter enter enter enter")
  count = css("#redraw button", text: "252 right winner")
  expect tab.is_focused(count)
  press_all(tab, "u")
  expect tab.is_focused(tonnes)
  press_all(tab, "enter u")
  expect tab.is_focused(count) and caption(tab) == "Field 8 of 500 · Our surveyor's blocks"
  expect verdict(tab) == "Cricket wins Cricket leads by 0.37 tonnes, beyond the noise of 0.28."
}

test "from the trail, Tab leads to the last chapter's dials, and the switch is a key away" {
  set_time_limit(120s)
  tab = open_story()
  tab.press_in("Go to Now you be the ground", "enter")
  tab_to(tab, "Patches", :workshop)
  press_all(tab, "u enter u")
  expect tab.is_focused("Patches") and tab.texts(css(".dials .muted"))[0] == "0.40 t"
  expect staged(tab) == :workshop
}
