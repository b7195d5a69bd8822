// Reads the verdict and the chart of office/findings.stet back from the page, which the office's
// own tests can't open.
import test_tabs { BrowserTab, css, role }
import office/figures { written }
import office/verdict as office_verdict { Harvest }
import office/wheat { Wheat }
import office/wording
import ../rules/story { Chapter }
import ../steps {
  bushels, counts, expect_findings, fence_in, go_to, open_story, set_dials, step_on, tonnes,
  verdict, yields,
}

with test_tabs

// Where the middle or an edge of something is, as read off the chart's own ticks.
fn reading(tab: BrowserTab, selector: Str, along: F64 = 0.5) -> F64 {
  fifty = tab.bounding_box(css(".tick", text: "50")).x
  seventy = tab.bounding_box(css(".tick", text: "70")).x
  box = tab.bounding_box(css(selector))
  50.0 + (box.x + box.width * along - fifty) / (seventy - fifty) * 20.0
}

test "before the chapter on noise, the stage only says which wheat is on top" {
  set_time_limit(120s)
  tab = open_story()
  expect verdict(tab) == "Bluejay is on top It leads by 7.8 bushels."
  expect tab.count(css(".chart .noise")) == 0
}

// The averages and the noise were worked out separately from these yields.
test "the chart and the verdict follow from the yields on the plots" {
  set_time_limit(120s)
  tab = open_story()
  go_to(tab, :noise)
  expect yields(tab) == [
    541, 582, 568, 564, 598, 622, 654, 654, 743, 675, 750, 649, 660, 653, 724, 704,
    532, 528, 554, 527, 575, 606, 623, 562, 655, 609, 622, 564, 641, 608, 618, 571,
  ]

  expect tab.texts(css(".average")) == ["61.8*", "61.0*", "63.9*", "59.9*"]
  expect verdict(tab)
    == "No clear winner Cricket leads by 2.1 bushels, within the noise of 6.4. All four are still in the running."
  expect reading(tab, ".wheat-amber .grain:first-child").is_near(54.1, 0.1)
  expect reading(tab, ".wheat-cricket .mean").is_near(63.9, 0.1)
  expect reading(tab, ".chart .noise", along: 0.0).is_near(61.8, 0.1)
  expect reading(tab, ".chart .noise", along: 1.0).is_near(61.8 + 6.4, 0.1)
}

// These were worked out separately too. Without the blocks, the noise would be twice as wide.
test "in blocks, the chart and the verdict both take the blocks out of the noise" {
  set_time_limit(120s)
  tab = open_story()
  go_to(tab, :block)
  expect yields(tab) == [
    528, 531, 609, 587, 632, 649, 654, 593, 710, 733, 725, 649, 684, 653, 700, 704,
    532, 528, 572, 509, 567, 573, 656, 570, 569, 572, 695, 614, 618, 568, 681, 571,
  ]

  expect verdict(tab) == "Cricket wins Cricket leads by 5.7 bushels, beyond the noise of 3.1."
  expect reading(tab, ".chart .noise", along: 0.0).is_near(60.5, 0.1)
  expect reading(tab, ".chart .noise", along: 1.0).is_near(60.5 + 3.05, 0.1)
}

test "a winner's bar is clear of the band" {
  set_time_limit(120s)
  tab = open_story()
  go_to(tab, :noise)
  tab.click(css("#noise button.right"))
  expect tab.texts(css(".verdict b")) == ["Cricket wins"]
  expect reading(tab, ".wheat-cricket .mean") > reading(tab, ".chart .noise", along: 1.0)
}

test "a band of noise that's wider than the plots' spread is drawn to its end" {
  set_time_limit(120s)
  tab = open_story()
  go_to(tab, :redraw)
  tab.click("Clear")
  for column in [0, 2, 4, 6] {
    fence_in(tab, [column, column + 8, column + 16, column + 24])
  }

  set_dials(tab, patches: 0, orchard: 15, streak: 15)
  tab.click(css("#workshop .layout-drawn .title"))
  for _ in 0..2 { tab.click("Next field") }

  expect yields(tab).max() == 796 and tab.texts(css(".average")).sorted()[2] == "62.5*"
  expect verdict(tab).contains("within the noise of 19.4.")
  expect reading(tab, ".chart .noise", along: 1.0).is_near(62.5 + 19.4, 0.15)
}

fn fence_square(tab: BrowserTab, corner: Int) {
  fence_in(tab, [corner, corner + 1, corner + 8, corner + 9])
}

test "it takes four blocks to get a band of noise, or any winner" {
  set_time_limit(120s)
  tab = open_story()
  go_to(tab, :redraw)
  tab.click("Clear")
  for corner in [0, 2] { fence_square(tab, corner) }

  expect counts(tab, "#redraw .layout-drawn") == [0, 279, 221, 0]
  fence_square(tab, 4)
  expect counts(tab, "#redraw .layout-drawn") == [0, 372, 128, 0]
  expect tab.texts(css(".average")) == ["55.8", "59.7", "58.5", "57.9"]
  expect verdict(tab) == "No clear winner It takes four blocks to name a winner."
  expect tab.count(css(".chart .noise")) == 0 and yields(tab).size == 12
  fence_square(tab, 6)
  expect counts(tab, "#redraw .layout-drawn") == [21, 379, 100, 0]
  expect verdict(tab)
    == "No clear winner Cricket leads by 0.5 bushels, within the noise of 6.9. All four are still in the running."
  expect tab.count(css(".chart .noise")) == 1

  set_dials(tab, patches: 0, orchard: 15, streak: 0, edge: 1)
  expect counts(tab, "#workshop .layout-drawn") == [9, 167, 305, 19]
  tab.click("Undo")
  expect counts(tab, "#workshop .layout-drawn") == [0, 167, 333, 0]
  tab.click("Undo")
  expect counts(tab, "#workshop .layout-drawn") == [0, 181, 319, 0]

  tab.click(css("summary"))
  expect tab.has_text(css(".ending details"), "it takes four blocks to name a winner")
}

test "at face value, two plots of each wheat still put one on top" {
  set_time_limit(120s)
  tab = open_story()
  tab.click("2 plots each")
  expect tab.texts(css(".verdict b")) == ["Bluejay is on top"]
}

test "at face value there are no stars, even with eight plots of each wheat" {
  set_time_limit(120s)
  tab = open_story()
  tab.click("8 plots each")
  expect_findings(
    tab,
    ["61.8", "61.0", "63.9", "59.9"],
    "Cricket is on top It leads by 2.1 bushels.",
  )
  expect not tab.has_text(css(".findings"), "*")
}

test "at face value, a tie is called a tie in either unit, and has no stars" {
  set_time_limit(120s)
  tab = open_story()
  go_to(tab, :again)
  for _ in 1..79 { tab.click("Next field") }

  tie = "A tie The top wheats yielded the same."
  expect_findings(tab, ["52.6", "63.8", "59.6", "63.8"], tie)
  tab.click(tonnes)
  expect_findings(tab, ["3.54", "4.29", "4.01", "4.29"], tie)
}

test "averages of 58.1 and 57.9 go with a lead of 0.2" {
  set_time_limit(120s)
  tab = open_story()
  go_to(tab, :redraw)
  expect_findings(
    tab,
    ["56.3*", "58.1*", "57.9*", "54.7*"],
    "No clear winner Bluejay leads by 0.2 bushels, within the noise of 3.8. All four are still in the running.",
  )
  expect counts(tab, "#redraw") == [79, 383, 38, 0, 252, 243, 5, 0]
}

test "after a tie there are stars too, with a key and words for a screen reader" {
  set_time_limit(120s)
  tab = open_story()
  go_to(tab, :redraw)
  for _ in 1..3 { tab.click("Next field") }

  expect_findings(
    tab,
    ["57.4*", "52.8*", "57.4*", "49.7"],
    "No clear winner The top wheats yielded the same. Still in the running: Amber, Bluejay and Cricket.",
  )
  expect tab.count(role(:img, "still in the running")) == 3
  expect tab.texts(css(".star-key"))
    == ["* Still in the running: no wheat leads it by more than the noise of 6.6."]
}

test "a close call gives the averages, the lead and the noise two places" {
  set_time_limit(120s)
  tab = open_story()
  go_to(tab, :redraw)
  for _ in 1..5 { tab.click("Next field") }

  tab.click(css("#redraw .layout-surveyed .title"))
  expect_findings(
    tab,
    ["53.40", "53.34", "57.91*", "54.46*"],
    "No clear winner Cricket leads by 3.45 bushels, within the noise of 3.45. Still in the running: Cricket and Damson.",
  )
  tab.click(css("#redraw .layout-drawn .title"))
  for _ in 5..13 { tab.click("Next field") }

  expect_findings(
    tab,
    ["52.66", "48.61", "60.70*", "54.66"],
    "Cricket wins Cricket leads by 6.04 bushels, beyond the noise of 5.98.",
  )
  for _ in 463..513 { tab.click("Previous field") }

  expect_findings(
    tab,
    ["58.78*", "58.84*", "58.30*", "55.85*"],
    "No clear winner Bluejay leads by 0.06 bushels, within the noise of 4.78. All four are still in the running.",
  )
}

test "a wheat whose gap is near the noise, or equals it, gets two places too" {
  set_time_limit(120s)
  tab = open_story()
  go_to(tab, :redraw)
  for _ in 1..32 { tab.click("Next field") }

  expect_findings(
    tab,
    ["54.49*", "51.81", "59.84*", "54.10"],
    "No clear winner Cricket leads by 5.35 bushels, within the noise of 5.69. Still in the running: Amber and Cricket.",
  )
  for _ in 32..38 { tab.click("Next field") }

  expect_findings(
    tab,
    ["55.38*", "51.08*", "57.08*", "55.60*"],
    "No clear winner Cricket leads by 1.48 bushels, within the noise of 6.00. All four are still in the running.",
  )
}

test "a call that takes two places in bushels can take four in tonnes" {
  set_time_limit(120s)
  tab = open_story()
  go_to(tab, :noise)
  for _ in 448..501 { tab.click("Previous field") }

  running = "Still in the running: Bluejay, Cricket and Damson."
  expect verdict(tab)
    == "No clear winner Cricket leads by 2.14 bushels, within the noise of 3.41. {running}"
  tab.click(tonnes)
  expect_findings(
    tab,
    ["3.6239", "3.6870*", "3.9156*", "3.7719*"],
    "No clear winner Cricket leads by 0.1437 tonnes, within the noise of 0.2295. {running}",
  )
}

// The figures in some words, each as its digits and its number of decimal places.
fn figures_in(words: Str) -> List<(Int, Int)> {
  words.words().list().filter_map(word => {
    (whole, part) = (word.strip_suffix(".") else word.strip_suffix("*") else word).cut('.')
    decimals = try part
    (try "{whole}{decimals}".to_int(), decimals.size)
  })
}

// The figures that go with the verdict are in the chart, or in the last column of a report's table.
const judged = css(".chart .average, td:last-child .average")
const judged_noise = css(".chart + .star-key, td:last-child .margin")

test "in every chapter, subtracting the top two averages gives the stated lead" {
  set_time_limit(300s)
  tab = open_story()
  tab.click(each(bushels, tonnes))
  for chapter in Chapter.all[1..] {
    go_to(tab, chapter)
    for _ in 0..8 {
      averages = figures_in(tab.texts(judged).join(" ")).sorted()
      said = verdict(tab)
      stated = figures_in(said)
      if said.contains("leads by") {
        expect stated[0].0 == averages[3].0 - averages[2].0 > 0
        expect (averages + stated).all(figure => figure.1 == stated[0].1)
        if chapter.has_verdict {
          expect said.contains("beyond") == (stated[0].0 > stated[1].0)
        }
      } else {
        expect averages[3] == averages[2]
      }

      // The key gives the noise even after a tie, so she can always check the stars.
      noise = figures_in(tab.texts(judged_noise)[0]).first()
      expect (noise is not none) == chapter.has_verdict
      for text in tab.texts(judged) {
        gap = averages[3].0 - figures_in(text)[0].0
        expect text.ends_with("*") == (noise is some(width) and gap <= width.0)
      }

      step_on(tab)
    }
  }
}

test "a wet streak of 14 gets a verdict like any other" {
  set_time_limit(120s)
  tab = open_story()
  tab.type("Wet streak", "14")
  tab.click(css("#workshop .layout-squares .title"))
  expect tab.texts(css(".average")) == ["56.3*", "59.9*", "61.1*", "56.4*"]
  expect verdict(tab)
    == "No clear winner Cricket leads by 1.2 bushels, within the noise of 6.0. All four are still in the running."
}

// The harvest is read off the plots and fences, as a grower would, so the soil can't come with it.
fn expect_findings_of_the_plots(tab: BrowserTab, chapter: Chapter) {
  tags = yields(tab)
  harvest = Harvest {
    replicates: List.filled_by(tags.size / 4, row => tags[row * 4..row * 4 + 4]),
    is_blocked: tab.count(css(".rail")) > 0,
  }

  said = if chapter.has_verdict {
    wording.of(harvest, :bushels)
  } else {
    wording.at_face_value(harvest, :bushels)
  }

  expect verdict(tab) == "{said.headline} {said.reason} {said.running else ""}".trim()
  for wheat in Wheat.all {
    figure = written(wording.average_of(harvest, wheat, said.unit, said.places), said.places)
    star = if said.stars.has(wheat) { "*" } else { "" }
    expect tab.texts(judged)[Int(wheat)] == "{figure}{star}"
  }

  expect (tab.count(css(".chart .noise, td:last-child .margin")) == 1) == chapter.has_verdict
}

test "in each chapter, and at each setting of each dial, the findings follow from the plots alone" {
  set_time_limit(300s)
  tab = open_story()

  // Only then are all of a report's plots on the map at once.
  tab.click("1 field")
  for chapter in Chapter.all {
    go_to(tab, chapter)
    expect_findings_of_the_plots(tab, chapter)
  }

  tab.click(css("#workshop .layout-squares .title"))
  dials = [
    ("Patches", 0, 15), ("Old orchard", 0, 15), ("Wet streak", 0, 15), ("Cricket's edge", 1, 10),
  ]
  for (dial, least, most) in dials {
    for amount in least..=most {
      tab.type(dial, "{amount}")
      expect_findings_of_the_plots(tab, :workshop)
    }
  }
}
