import test_tabs { BrowserTab, css }
import ../rules/figures { written }
import ../rules/report
import ../rules/story { Chapter }
import ../rules/verdict { Harvest }
import ../rules/wheat { Wheat }
import ../steps { go_to, open_story, yields }

with test_tabs

test "a wet streak of 14 gets a verdict like any other" {
  set_time_limit(120s)
  tab = open_story()
  tab.type("Wet streak", "14")
  expect tab.texts(css(".average")) == ["56.3", "59.9", "61.1", "56.4"]
  expect tab.texts(css(".verdict"))
    == ["No clear winner Cricket leads by 1.2 bushels, within the noise of 6.0."]
}

// The harvest is read off the plots and fences, as a grower would, so the soil can't come with it.
fn expect_findings_of_the_plots(tab: BrowserTab, chapter: Chapter) {
  tags = yields(tab)
  harvest = Harvest {
    replicates: List.filled_by(tags.size / 4, row => tags[row * 4..row * 4 + 4]),
    is_blocked: tab.count(css(".rail")) > 0,
  }

  said = if chapter.has_verdict { report.of(harvest) } else { report.at_face_value(harvest) }
  expect tab.texts(css(".verdict")) == ["{said.headline} {said.reason}"]
  expect tab.texts(css(".average"))
    == Wheat.all.map(wheat => written(report.average_of(harvest, wheat, said.places), said.places))
  expect (tab.count(css(".chart .noise")) == 1) == chapter.has_verdict
}

test "in each chapter, and at each setting of each dial, the findings follow from the plots alone" {
  set_time_limit(300s)
  tab = open_story()
  for chapter in Chapter.all {
    go_to(tab, chapter)
    expect_findings_of_the_plots(tab, chapter)
  }

  dials = [
    ("Patches", 0, 15), ("Old orchard", 0, 15), ("Wet streak", 0, 15), ("Cricket's edge", 1, 10),
  ]
  for (dial, least, most) in dials {
    for amount in least..=most {
      tab.type(dial, "{amount}")
      expect_findings_of_the_plots(tab, :workshop)
    }
  }
}
