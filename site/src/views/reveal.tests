import test_tabs { BrowserTab, css, open_tab }
import office/unit { Unit }
import office/wheat { Wheat }
import ../steps { harvest_and_name, open_page, open_story, press_all, verdict }

with test_tabs

test "the reveal splits each yield into wheat, soil and luck" {
  set_time_limit(120s)
  tab = open_story()
  expect tab.texts(css("tbody tr")) == [
    "Amber 60.0 −0.3 −0.4 59.3",
    "Bluejay 59.0 +7.7 +1.1 67.8",
    "Cricket 64.0 −4.5 +0.2 59.7",
    "Damson 59.5 +1.2 −0.7 60.0",
  ]
  expect tab.has_text(
    css(".reckoning"),
    "Bluejay had the richest ground, which was worth 7.7 bushels",
  )
}

test "the reveal answers the pick that she made" {
  set_time_limit(120s)
  (pick, headline) = each(
    ("Amber", "A bold guess, but no"),
    ("Bluejay", "The field picked that one"),
    ("Cricket", "Right, against the evidence"),
  )

  tab = open_tab("/")
  harvest_and_name(tab, pick)
  expect tab.is_visible(headline)
}

test "she's told that she was lucky if the best wheat had the best soil" {
  set_time_limit(120s)
  tab = open_tab("/")
  tab.press_in("Move Cricket", "space")
  press_all(tab, "left space")
  harvest_and_name(tab, "Cricket")
  expect tab.is_visible("Right, but you were lucky")
}

// A printed figure, in ten thousandths of its unit.
fn amount_of(figure: Str) -> Int {
  number = figure.replace("−", "-").to_float() else panic("{figure} isn't a figure")
  (number * 10_000.0).round().to_int() else panic("{figure} is too large")
}

fn amount_after(words: Str, lead_in: Str) -> Int {
  amount_of(words.cut_text(lead_in).1?.cut(' ').0 else panic("{words} doesn't say {lead_in}"))
}

// The true yields are column 0.
fn column(tab: BrowserTab, at: Int) -> List<Int> {
  tab.texts(css(".accounts tbody tr > :nth-child({at + 2})")).map(figure => amount_of(figure))
}

fn top_gap(amounts: [Int]) -> Int { amounts.sorted()[3] - amounts.sorted()[2] }

// Four rotations put each wheat on each quarter, which gives the table every row that it can have.
test "each amount in the words of her first trial can be worked out from its table, in any unit" {
  set_time_limit(120s)
  turns = each(0..4)
  tab = open_page()
  for wheat in reverse Wheat.all[4 - turns..] {
    tab.press_in("Move {wheat.title}", "space")
    press_all(tab, "left left left space")
  }

  expect tab.texts(css(".stake"))[turns] == "Amber"
  harvest_and_name(tab, "Bluejay")
  for unit in Unit.all {
    tab.click(unit.title)
    words = tab.texts(css(".reckoning"))[0]
    [worth, soil, luck, harvested] =
      [0, 1, 2, 3].map(at => column(tab, at)) else panic("it has four")
    expect amount_after(words, ", by ") == top_gap(worth)
    expect amount_after(words, "was worth ") == soil.max()
    expect amount_after(verdict(tab), "leads by ") == top_gap(harvested)

    excused = if unit == :bushels {
      0
    } else {
      amount_after(tab.texts(css(".rounding"))[0], "sum ")
    }

    for row in 0..4 {
      expect (worth[row] + soil[row] + luck[row] - harvested[row]).abs() <= excused
    }
  }
}
