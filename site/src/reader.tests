import test_tabs { css, open_tab }
import ./rules/soil { Field }
import ./rules/story
import ./steps {
  caption, corners, counts, go_to, harvest_and_name, open_story, press_all, progress, shows_block,
  sown, verdict, yields,
}

with test_tabs

test "she chooses how many plots each wheat gets" {
  set_time_limit(120s)
  tab = open_story()
  tab.click("8 plots each")
  expect caption(tab) == "Field 1 of 500 · 32 plots in a pattern"
  expect sown(tab) == ["ABABABAB", "CDCDCDCD", "ABABABAB", "CDCDCDCD"]
  tab.click("2 plots each")
  expect sown(tab) == ["A.B.A.B.", "........", "C.D.C.D.", "........"]
}

// The four big plots' yields, worked out straight from a field's cells.
fn quarter_yields(number: Int) -> List<Int> {
  field = Field(story.patchy, story.seed, number)
  [(600, 0), (590, 4), (640, 16), (595, 20)].map(((worth, corner)) => {
    cells = [0, 1, 2, 3, 8, 9, 10, 11].map(cell => corner + cell)
    worth + cells.sum(cell => field.soil[cell]) / 8 + cells.sum(cell => field.luck[cell]) / 8
  })
}

test "she steps through the fields" {
  set_time_limit(120s)
  tab = open_story()
  go_to(tab, :again)
  for number in 0..5 {
    expect caption(tab) == "Field {number + 1} of 500 · Four big plots"
    expect yields(tab) == quarter_yields(number)
    tab.click("Next field")
  }
}

test "the score counts the fields in which the best wheat was heaviest" {
  set_time_limit(120s)
  harvests = List.filled_by(500, quarter_yields)
  wins = harvests.count(four => four.count(other => other < four[2]) == 3)
  tab = open_story()
  expect counts(tab, "#again") == [wins, 500 - wins]
  expect tab.texts(css("#again .rate")) == ["{(F64(wins) / 5.0).to_fixed(0)}% right"]
  expect tab.attribute(css("#again path.right"), "d")?.bytes.count(byte => byte == 'M') == wins
}

test "a dot or a count brings up a trial of its kind" {
  set_time_limit(120s)
  tab = open_story()
  go_to(tab, :again)
  tab.click(css("#again button.right"))
  expect yields(tab).max() == yields(tab)[2]
  tab.point_at(css("#again .dots"), 485.0, 35.0)
  tab.pointer_down()
  tab.pointer_up()
  expect yields(tab).max() != yields(tab)[2]
  expect tab.attribute(css("#again circle"), "cx") == "485"
  expect tab.attribute(css("#again circle"), "cy") == "35"

  // The wins are drawn first, so none is in the last ten columns.
  wins = tab.attribute(css("#again path.right"), "d") else ""
  expect wins.starts_with("M5,5h0") and [405, 445, 485].all(x => not wins.contains("M{x},"))
}

test "switching between competing layouts keeps the soil" {
  set_time_limit(120s)
  tab = open_story()
  go_to(tab, :repeat)
  contour = css(".soil path:nth-child(6)")
  first = tab.attribute(contour, "d")
  tab.click("Previous field")
  last = tab.attribute(contour, "d")
  tab.click(css("#repeat .layout-quarters .title"))
  expect caption(tab) == "Field 500 of 500 · Four big plots"
  expect tab.attribute(contour, "d") == last and last != first
}

test "coming back to a chapter keeps its setting, and starts again from its first trial" {
  set_time_limit(120s)
  tab = open_story()
  go_to(tab, :repeat)
  tab.click("2 plots each")
  for _ in 1..5 { tab.click("Next field") }

  expect caption(tab) == "Field 5 of 500 · 8 plots in a pattern"
  go_to(tab, :pool)
  tab.click("2 fields")
  tab.click(css("#pool .layout-surveyed .title"))
  for _ in 1..3 { tab.click("Next report") }

  expect caption(tab) == "Report 3 of 500 · Our surveyor's blocks · Field 3"
  go_to(tab, :repeat)
  expect caption(tab) == "Field 1 of 500 · 8 plots in a pattern"
  expect counts(tab, "#repeat .layout-recut") == [420, 80]
  go_to(tab, :pool)
  expect caption(tab) == "Report 1 of 500 · Your blocks · Field 1"
  expect tab.texts(css(".summary thead th")) == ["Wheat", "Field 1", "Field 2", "All"]
}

test "on the orchard, shuffling all but does away with wrong winners" {
  set_time_limit(120s)
  tab = open_story()
  go_to(tab, :orchard)
  expect verdict(tab).contains(" wins") and not verdict(tab).contains("Cricket")
  expect tab.is_visible("Fooled")
  tab.click(css("#orchard button.right"))
  expect not tab.is_visible("Fooled")
  tidy = counts(tab, "#shuffle .layout-tidy")
  shuffled = counts(tab, "#shuffle .layout-shuffled")
  expect tidy == counts(tab, "#orchard") and tidy.sum() == 500 and shuffled.sum() == 500
  expect tidy[3] > 250 and shuffled[3] < 5
  expect tab.texts(css("#orchard .rate")) == ["{(tidy[3] + 2) / 5}% clear and wrong"]
}

test "the orchard opens on a mistake when she has put Cricket in the northwest" {
  set_time_limit(120s)
  tab = open_tab("/")
  tab.drag(css(".quarter.wheat-cricket"), css(".quarter.wheat-amber"))
  harvest_and_name(tab, "Amber")
  go_to(tab, :orchard)
  expect sown(tab)[0] == "CACACACA" and tab.is_visible("Fooled")
}

test "wherever she puts the best wheat, the orchard fools her pattern and shuffling mends that" {
  set_time_limit(180s)
  moves = each("left left", "left", "", "right")
  tab = open_tab("/")
  tab.press_in("Move Cricket", "space")
  press_all(tab, "{moves} space")
  harvest_and_name(tab, "Amber")
  go_to(tab, :orchard)
  expect tab.is_visible("Fooled")
  fooled = yields(tab)
  go_to(tab, :shuffle)
  expect not tab.is_visible("Fooled")
  tab.click(css("#shuffle .layout-tidy .title"))
  expect yields(tab) == fooled
}

test "shuffling again moves the wheats, and leaves the soil and the tidy score alone" {
  set_time_limit(120s)
  tab = open_story()
  go_to(tab, :shuffle)
  contour = css(".soil path:nth-child(8)")
  (before, soil, grain) = (sown(tab), tab.attribute(contour, "d"), yields(tab).sum())
  tidy = counts(tab, "#shuffle .layout-tidy")
  tab.click("Shuffle again")
  expect sown(tab) != before
  expect tab.attribute(contour, "d") == soil and yields(tab).sum() == grain
  expect counts(tab, "#shuffle .layout-tidy") == tidy
}

test "shuffling within blocks moves no plot out of its square" {
  set_time_limit(120s)
  tab = open_story()
  go_to(tab, :block)
  before = corners(tab)
  tab.click("Shuffle within blocks")
  after = corners(tab)
  expect after != before
  expect after.map(cell => (cell % 8 / 2, cell / 16))
    == before.map(cell => (cell % 8 / 2, cell / 16))
  expect tab.count(css(".rail")) == 8 and shows_block(tab, [18, 19, 26, 27])
}

test "either shuffle deals the later chapters' blocks afresh, and leaves a pattern's score alone" {
  set_time_limit(120s)
  tab = open_story()
  tab.click(each("Shuffle again", "Shuffle within blocks"))
  expect counts(tab, "#redraw") == [67, 383, 50, 0, 277, 222, 1, 0]
  expect progress(tab) == "8 blocks. You're 210 right winners behind the surveyor."
  expect tab.has_text(css("#pool"), "our surveyor gets 277 right winners")
  expect counts(tab, "#noise") == [100, 400, 0, 0]
}

test "squares help a lot on the patchy farm, and little on the wet one" {
  set_time_limit(120s)
  tab = open_story()
  expect counts(tab, "#block .layout-squares")[0] > 2 * counts(tab, "#block .layout-shuffled")[0]
  gain = counts(tab, "#streak .layout-squares")[0] - counts(tab, "#streak .layout-shuffled")[0]
  expect 0 <= gain < 40
}

test "her own ground gives the same scores as the farm that it copies" {
  set_time_limit(120s)
  tab = open_story()
  tab.type("Patches", "4")
  tab.type("Old orchard", "12")
  expect counts(tab, "#workshop .layout-tidy") == counts(tab, "#orchard")
  expect caption(tab) == "Field 1 of 500 · 32 plots in a pattern" and tab.count(css(".water")) == 0
  tab.type("Old orchard", "0")
  tab.type("Wet streak", "13")
  expect counts(tab, "#workshop .layout-squares") == counts(tab, "#streak .layout-squares")
  expect tab.count(css(".water")) > 0
}

test "on even ground every layout finds a big edge, and the other chapters keep their scores" {
  set_time_limit(120s)
  tab = open_story()
  before = counts(tab, "#block")
  tab.type("Patches", "0")
  tab.type("Old orchard", "0")
  tab.type("Cricket's edge", "10")
  expect counts(tab, "#workshop").chunks(4).map(score => score[0]) == [500, 500, 500, 500]
  expect counts(tab, "#block") == before
}
