import test_tabs { BrowserTab, css, open_tab, role, wait }
import office/wheat { Wheat }
import ../rules/story { Chapter }
import ../steps {
  bushels, caption, counts, fence_in, go_to, open_reports, open_story, picked, press_all, progress,
  shows_block, step_on, tonnes, verdict, yields,
}

with test_tabs

fn chosen(tab: BrowserTab) -> List<Text> { tab.texts(css(".units [aria-pressed=true]")) }

fn averages(tab: BrowserTab) -> Text { tab.texts(css(".average")).join(" ") }

test "a visit starts in bushels, and a screen reader hears the full names and which is chosen" {
  set_time_limit(120s)
  tab = open_tab("/")
  expect tab.texts(role(:button, "Bushels per acre")) == ["bu/ac"] == chosen(tab)
  tab.click(role(:button, "Tonnes per hectare"))
  expect chosen(tab) == ["t/ha"] and tab.attribute(bushels, "aria-pressed") == "false"
  expect chosen(open_tab("/")) == ["bu/ac"]
}

test "her first trial is weighed and explained in the unit that she chooses" {
  set_time_limit(120s)
  tab = open_tab("/")
  tab.click(tonnes)
  tab.click("Harvest the field")
  wait(2s)
  for (unit, weights, words) in [
    (tonnes, "Amber 3.99, Bluejay 4.56, Cricket 4.01, Damson 4.04", "in tonnes per hectare."),
    (bushels, "Amber 59.3, Bluejay 67.8, Cricket 59.7, Damson 60.0", "in bushels per acre."),
  ] {
    tab.click(unit)
    expect tab.texts(css(".stake")).join(", ") == weights and tab.has_text(css("#plant"), words)
    expect tab.texts(css(".ballot button")) == tab.texts(css(".stake"))
  }

  tab.click(tonnes)
  tab.click("Name Bluejay")
  expect verdict(tab) == "Bluejay is on top It leads by 0.52 tonnes."
  expect tab.texts(css(".reckoning")) == [
    "You named Bluejay. The best wheat is Cricket, by 0.26 tonnes a hectare. But look under the "
      + "stubble: Bluejay had the richest ground, which was worth 0.52 tonnes to whatever you put there.",
  ]
  expect tab.texts(css(".accounts tbody tr")) == [
    "Amber 4.04 −0.02 −0.03 3.99",
    "Bluejay 3.97 +0.52 +0.07 4.56",
    "Cricket 4.30 −0.30 +0.01 4.01",
    "Damson 4.00 +0.08 −0.05 4.04",
  ]
  expect tab.has_text(css("#plant"), "Rounding") and not tab.has_text(css("#plant"), "bushels")
  tab.click(bushels)
  expect tab.has_text(css("#plant"), "Cricket, by 4 bushels an acre. But")
  expect not tab.has_text(css("#plant"), "Rounding")
}

// Where the middle of something is across the window.
fn middle(tab: BrowserTab, selector: Str) -> F64 {
  box = tab.bounding_box(css(selector))
  box.x + box.width / 2.0
}

test "the tags, their note, the verdict, the chart and its key are all in tonnes" {
  set_time_limit(120s)
  tab = open_story()
  tab.click(tonnes)
  go_to(tab, :noise)
  expect tab.texts(css(".plot"))[..4] == ["A 3.64", "B 3.91", "C 3.82", "D 3.79"]
  expect tab.texts(css(".soil-key .unit")) == ["Tonnes per hectare"]
  expect averages(tab) == "4.16* 4.10* 4.30* 4.03*"
  expect verdict(tab)
    == "No clear winner Cricket leads by 0.14 tonnes, within the noise of 0.43. "
      + "All four are still in the running."
  expect tab.texts(css(".star-key"))[0].ends_with("the noise of 0.43.")
  expect tab.texts(css(".tick")) == ["3.0", "3.5", "4.0", "4.5", "5.0"]

  (four, half_more) = (middle(tab, ".tick:nth-child(3)"), middle(tab, ".tick:nth-child(4)"))
  reading = 4.0 + (middle(tab, ".wheat-cricket .mean") - four) / (half_more - four) * 0.5
  expect reading.is_near(4.30, 0.01)
}

test "switching by keyboard keeps the field, the layout and the scores, there and back" {
  set_time_limit(120s)
  tab = open_story()
  go_to(tab, :redraw)
  tab.click(css("#redraw .layout-surveyed .title"))
  for _ in 1..8 { step_on(tab) }

  press_all(tab, "shift+tab shift+tab space")
  expect tab.is_focused(tonnes) and caption(tab) == "Field 8 of 500 · Our surveyor's blocks"
  expect averages(tab) == "3.70 3.52 4.07* 3.59"
  expect verdict(tab) == "Cricket wins Cricket leads by 0.37 tonnes, beyond the noise of 0.28."
  expect counts(tab, "#redraw") == [79, 383, 38, 0, 252, 243, 5, 0]
  press_all(tab, "shift+tab enter")
  expect averages(tab) == "55.0 52.4 60.5* 53.4"
  expect verdict(tab) == "Cricket wins Cricket leads by 5.5 bushels, beyond the noise of 4.2."
}

test "a report's table is in tonnes, and keeps the field that's on the map" {
  set_time_limit(120s)
  tab = open_reports()
  tab.click("2 fields")
  for _ in 1..6 { step_on(tab) }

  tab.click("Field 7")
  tab.click(tonnes)
  expect caption(tab) == "Report 6 of 500 · Your blocks · Field 7"
  expect verdict(tab) == "Cricket wins Cricket leads by 0.46 tonnes, beyond the noise of 0.29."
  expect tab.texts(css(".summary tr")) == [
    "Wheat Field 6 Field 7 All",
    "Amber 3.69* 3.64 3.67",
    "Bluejay 3.72* 3.47 3.60",
    "Cricket 4.07* 4.24* 4.15*",
    "Damson 3.57 3.82 3.69",
    "Noise 0.44 0.39 0.29",
  ]
}

test "switching keeps a half-drawn block, isn't a step to undo, and isn't saved" {
  set_time_limit(120s)
  tab = open_story()
  go_to(tab, :redraw)
  tab.click("Rows")
  fence_in(tab, [0, 8])
  tab.click(tonnes)
  expect progress(tab).starts_with("2 of 4 plots picked.")
  tab.click(css("#undo"))
  expect picked(tab) == 0 and shows_block(tab, [0, 1, 2, 3])
  tab.click(css("#undo"))
  expect shows_block(tab, [0, 1, 8, 9]) and tab.attribute(css("#undo"), "aria-disabled") == "true"
  expect chosen(tab) == ["t/ha"] and verdict(tab).contains("tonnes")
  tab.reload()
  expect chosen(tab) == ["bu/ac"]
}

test "the dials keep their steps, and read in tonnes to the eye and to a screen reader" {
  set_time_limit(120s)
  tab = open_story()
  tab.click(tonnes)
  go_to(tab, :workshop)
  expect tab.texts(css(".dials .muted")) == ["0.40 t", "0.61 t", "0.00 t", "0.27 t"]
  expect counts(tab, "#workshop .layout-tidy") == [118, 46, 215, 121]
  tab.press_in("Patches", "right")
  expect tab.texts(css(".dials .muted"))[0] == "0.47 t"
  tab.press("end")
  expect tab.texts(css(".dials .muted"))[0] == "1.01 t"
  expect tab.attribute("Patches", "aria-valuetext") == "1.01 t"
  tab.click(bushels)
  expect tab.texts(css(".dials .muted")) == ["15 bu", "9 bu", "0 bu", "4 bu"]
}

test "the closing note gives the conversion in either unit" {
  set_time_limit(120s)
  tab = open_story()
  tab.click(each(bushels, tonnes))
  tab.click(css("summary"))
  expect tab.has_text(css(".ending details"), "A bushel an acre is 0.06725 tonnes a hectare.")
}

// What the page shows that isn't an amount of grain, and so has to be the same in either unit.
fn standing(tab: BrowserTab) -> List<Text> {
  dots = List.filled_by(tab.count(css(".track")), at => {
    tab.attribute(css(".wheat-{Wheat.all[at].name} .mean"), "style") else panic("it has a place")
  })

  stars = tab.texts(css(".average")).map(average => "{average.ends_with("*")}")
  tab.texts(css(".stage header, .verdict b, .reasons > :nth-child(2), .score")) + dots + stars
}

test "in every chapter, switching changes the amounts and nothing else, and switching back undoes it" {
  set_time_limit(300s)
  tab = open_story()
  for chapter in Chapter.all {
    go_to(tab, chapter)
    (words, before, tenths) = (tab.texts(css(".scrolly"))[0], standing(tab), yields(tab))
    tab.click(tonnes)
    expect standing(tab) == before
    expect yields(tab) == tenths.map(amount => (amount * 6725 + 5000) / 10_000)
    for word in ["ushel", "acre", " bu "] {
      expect words.contains(word) and not tab.has_text(css(".scrolly"), word)
    }

    tab.click(bushels)
    expect tab.texts(css(".scrolly")) == [words]
  }
}
