import test_tabs { BrowserTab, css }
import office/figures { written }
import office/verdict as office_verdict { Harvest }
import office/wording
import ../steps {
  caption, counts, fence_in, go_to, open_reports, open_story, sown, verdict, yields,
}

with test_tabs

fn rows(tab: BrowserTab) -> List<Text> { tab.texts(css(".summary tr")) }

// A column's four averages and its noise. The report's first field is 0.
fn column(tab: BrowserTab, at: Int) -> Text {
  tab.texts(css(".summary td:nth-child({at + 2})")).join(" ")
}

// The field that's on the map. The caption, the pressed heading and the marked column all agree.
fn on_map(tab: BrowserTab) -> Text {
  [title] = tab.texts(css(".summary [aria-pressed=true]")) else panic("one heading is pressed")
  expect caption(tab).ends_with(title) and tab.texts(css("th.mapped")) == [title]
  at = tab.texts(css(".summary button")).find(title) else panic("it's a heading")
  expect tab.count(css("td.mapped")) == 5 == tab.count(css("td.mapped:nth-child({at + 2})"))
  title
}

test "a table takes the chart's place, and each column has its own stars, noise and places" {
  set_time_limit(120s)
  tab = open_reports()
  expect tab.count(css(".chart")) == 0 and on_map(tab) == "Field 1"
  expect rows(tab) == [
    "Wheat Field 1 Field 2 Field 3 Field 4 All",
    "Amber 56.3* 52.5* 57.4* 53.1* 54.8",
    "Bluejay 58.1* 53.8* 52.8* 54.5* 54.8",
    "Cricket 57.9* 57.1* 57.4* 59.4* 58.0*",
    "Damson 54.7* 54.6* 49.7 56.6* 53.9",
    "Noise 3.8 6.4 6.6 7.7 3.0",
  ]
  expect tab.is_visible(
    "* Still in the running: no wheat leads it by more than the noise in its column."
  )
  tab.click("3 fields")
  expect column(tab, 3) == "55.4* 54.9* 57.5* 53.0 3.2"
  tab.click("5 fields")
  expect column(tab, 4) == "57.44* 52.01* 57.73* 51.94* 5.83"
  expect column(tab, 5) == "55.4* 54.2 57.9* 53.5 2.7"
}

test "a heading puts its field on the map, until there's another report" {
  set_time_limit(120s)
  tab = open_story()
  go_to(tab, :redraw)
  first_field = (sown(tab), yields(tab))
  go_to(tab, :pool)
  for _ in 0..2 { tab.click("Previous report") }

  before = (rows(tab), verdict(tab))
  expect rows(tab)[0] == "Wheat Field 499 Field 500 Field 1 Field 2 All"
    and on_map(tab) == "Field 499"
  expect column(tab, 4) == "56.46 55.37 58.99* 55.59 2.51"
  expect before.1 == "Cricket wins Cricket leads by 2.53 bushels, beyond the noise of 2.51."
  tab.click("Field 1")
  expect on_map(tab) == "Field 1" and (sown(tab), yields(tab)) == first_field
  expect (rows(tab), verdict(tab)) == before
  tab.click(css("#pool .layout-surveyed .title"))
  expect caption(tab) == "Report 499 of 500 · Our surveyor's blocks · Field 1"
  expect on_map(tab) == "Field 1" and yields(tab).sum() == first_field.1.sum()
  tab.click("Next report")
  expect on_map(tab) == "Field 500"
}

test "the keyboard picks a heading, and another number of fields, report or chapter drops it" {
  set_time_limit(120s)
  tab = open_reports()
  tab.press_in("Field 3", "tab")
  tab.press("enter")
  expect on_map(tab) == "Field 4" and tab.is_focused("Field 4")
  tab.click("4 fields")
  expect on_map(tab) == "Field 4"
  tab.click("2 fields")
  expect on_map(tab) == "Field 1"
  tab.press_in("Field 2", "space")
  expect on_map(tab) == "Field 2"
  tab.click(css("#pool .layout-drawn button.right"))
  expect on_map(tab) == tab.texts(css(".summary button"))[0]
  tab.click(css(".summary th:nth-child(3) button"))
  go_to(tab, :workshop)
  expect caption(tab) == "Field 1 of 500 · 32 plots in a pattern"
  go_to(tab, :pool)
  expect on_map(tab) == "Field 1"
}

test "a report's closest calls get three places" {
  set_time_limit(120s)
  tab = open_reports()
  tab.click("2 fields")
  tab.click(css("#pool .layout-surveyed .title"))
  for _ in 1..20 { tab.click("Next report") }

  expect column(tab, 2) == "56.938 54.375 59.350* 57.213* 2.144"
  expect verdict(tab)
    == "No clear winner Cricket leads by 2.137 bushels, within the noise of 2.144. "
      + "Still in the running: Cricket and Damson."
}

test "an empty field has only dashes, and the table follows as she draws" {
  set_time_limit(120s)
  tab = open_story()
  tab.click("Clear")
  go_to(tab, :pool)
  expect tab.texts(css(".summary td")) == List.filled(25, "–")
  expect not tab.has_text(css(".findings"), "*")
  tab.click("Field 2")
  fence_in(tab, [0, 1, 8, 9])
  expect on_map(tab) == "Field 2" and counts(tab, "#pool .layout-drawn") == [25, 306, 169, 0]
  expect rows(tab)[5] == "Noise – – – – 12.8" and tab.count(css(".star")) == 4
  expect column(tab, 4) == "46.4* 48.7* 58.4* 50.5* 12.8"
}

// What a column should say of these yields, which come four to a block.
fn written_up(tags: [Int]) -> Text {
  harvest = Harvest { replicates: tags.chunks(4).map(block => block), is_blocked: true }
  said = wording.of(harvest, :bushels)
  averages = Wheat.all.map(wheat => {
    written(wording.average_of(harvest, wheat, said.unit, said.places), said.places)
      + (if said.stars.has(wheat) { "*" } else { "" })
  })

  "{averages.join(" ")} {said.margin.map(margin => written(margin, said.places)) else "–"}"
}

test "each column follows from the plots on its map, and the last from all of them" {
  set_time_limit(180s)
  tab = open_story()
  tab.click("Shuffle again")
  go_to(tab, :pool)

  // This block cuts two squares, which leaves seven in all.
  fence_in(tab, [0, 1, 2, 3])
  tab.click("Previous report")
  for layout in ["drawn", "surveyed"] {
    tab.click(css("#pool .layout-{layout} .title"))
    for span in 1..=5 {
      tab.click(span.with_noun("field", "fields"))
      var all = List<Int>()
      for at, number in [500, 1, 2, 3, 4][..span] {
        tab.click("Field {number}")
        expect column(tab, at) == written_up(yields(tab))
        all.extend(yields(tab))
      }

      expect column(tab, span) == written_up(all)
    }
  }
}
