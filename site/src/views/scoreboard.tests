import test_tabs { BrowserTab, css }
import ../rules/blocks
import ../rules/planting { Pattern }
import ../rules/soil { Ground }
import ../rules/study { Design, Study }
import ../steps { counts, fence_in, go_to, open_story, yields }

with test_tabs

// The counts that these designs get, one after another, when they're all given one study.
fn in_one_study(ground: Ground, designs: List<Design>, edge: Int = 4) -> List<Int> {
  farm = Study { fields: study.survey(ground, story.seed), edge, shuffle_seed: story.shuffle_seed }
  designs.flat_map(design => {
    outcomes = farm.outcomes(design)
    Outcome.all.map(kind => outcomes.count(outcome => outcome == kind))
  })
}

test "each chapter scores all of its layouts on the same fields" {
  set_time_limit(120s)
  tab = open_story()
  (tidy, squares) = (Design.tidy(Pattern(), :cells), Design.blocked(blocks.squares))
  repeats = in_one_study(story.patchy, [:tidy(Pattern(), :sixteenths), :tidy(Pattern(), :quarters)])
  expect counts(tab, "#repeat") == [0, 2, 4, 6].map(at => repeats[at] + repeats[at + 1])
  expect counts(tab, "#noise") == in_one_study(story.patchy, [tidy])
  expect counts(tab, "#orchard") == in_one_study(story.orchard, [tidy])
  expect counts(tab, "#shuffle") == in_one_study(story.orchard, [:shuffled, tidy])
  expect counts(tab, "#block") == in_one_study(story.patchy, [squares, :shuffled])
  expect counts(tab, "#streak") == in_one_study(story.wet, [squares, :shuffled])
  expect counts(tab, "#redraw") == in_one_study(story.wet, [squares, :blocked(blocks.surveyed)])

  tab.click("Rows")
  tab.type("Wet streak", "5")
  tab.type("Cricket's edge", "6")
  made_up = Ground { patches: 6, orchard: 9, streak: 5 }
  expect counts(tab, "#workshop")
    == in_one_study(made_up, [tidy, squares, :blocked(blocks.east_west), :shuffled], edge: 6)
}

test "on the stage, each of her rival layouts brings in the same grain from a field" {
  set_time_limit(120s)
  tab = open_story()
  go_to(tab, :workshop)
  tab.click("Next field")
  field = study.survey(Ground { patches: 6, orchard: 9 }, story.seed)[1]
  for layout in ["squares", "drawn", "shuffled", "tidy"] {
    tab.click(css("#workshop .layout-{layout} .title"))
    expect tab.count(css("#workshop .layout-{layout}.shown")) == 1
    expect yields(tab).sum() == 8 * (600 + 590 + 640 + 595) + field.soil.sum() + field.luck.sum()
  }
}

test "each count says what it counts" {
  set_time_limit(120s)
  tab = open_story()
  expect tab.texts(css("#again .counts button")).filter_map(text => text.cut(' ').1)
    == ["best wheat on top", "best wheat not on top"]
  expect tab.texts(css("#noise .counts button")).filter_map(text => text.cut(' ').1)
    == ["right winner", "unclear, best on top", "unclear, best not on top", "wrong winner"]
}

test "an empty field gets no score, until Undo brings the blocks back" {
  set_time_limit(120s)
  tab = open_story()
  go_to(tab, :redraw)
  undo = tab.bounding_box("Undo")
  tab.click("Clear")
  expect tab.bounding_box("Undo").y.is_near(undo.y, 1.0)
  expect tab.texts(css(".layout-drawn")) == List.filled(3, "Your blocks Nothing sown yet")
  expect counts(tab, "#redraw") == [252, 243, 5, 0]
  tab.click("Undo")
  expect counts(tab, "#redraw .layout-drawn") == [79, 383, 38, 0]
}

test "each score has a percentage, dots and counts exactly when its title stages some plots" {
  set_time_limit(180s)
  tab = open_story()
  go_to(tab, :redraw)
  tab.click("Clear")

  // Three plots are only a draft, and the fourth makes a block.
  fence_in(tab, [0, 1, 2, 3][..each(3, 4)])
  for chapter in Chapter.all[1..] {
    for layout in chapter.layouts() {
      score = "#{chapter.name} .layout-{layout.name}"
      tab.click(css("{score} .title"))
      expect tab.count(css("{score}.shown")) == 1
      is_sown = tab.count(css(".plot")) > 0
      for part in [".rate", ".dots", ".counts"] {
        expect (tab.count(css("{score} {part}")) == 1) == is_sown
      }

      expect tab.has_text(css(score), "Nothing sown yet") != is_sown
    }
  }
}
