import random
import test_tabs { BrowserTab, becomes_true, css }
import ./steps {
  counts, go_to, harvest_and_name, open_story, picked, press_all, progress, shows_block, sown,
  verdict,
}

with test_tabs

fn open_pad() -> BrowserTab {
  tab = open_story()
  go_to(tab, :redraw)
  tab
}

fn middle_of(tab: BrowserTab, cell: Int) -> (F64, F64) {
  side = tab.bounding_box(css(".pad")).width / 8.0
  ((F64(cell % 8) + 0.5) * side, (F64(cell / 8) + 0.5) * side)
}

// With one cell, this is a click.
fn drag_over(tab: BrowserTab, cells: [Int]) {
  for at, cell in cells {
    (x, y) = middle_of(tab, cell)
    tab.point_at(css(".pad"), x, y)
    if at == 0 { tab.pointer_down() }
  }

  tab.pointer_up()
}

fn touch(tab: BrowserTab, from: Int, to: Int, finger: Int = 1) {
  (start, end) = (middle_of(tab, from), middle_of(tab, to))
  tab.finger_down(css(".pad"), start.0, start.1, finger: finger)
  tab.finger_move(css(".pad"), end.0, end.1, finger: finger)
}

test "a drag fences a block and leaves the rest of those it cut fallow, until it's undone" {
  set_time_limit(120s)
  tab = open_pad()
  (before, score) = (sown(tab), counts(tab, "#redraw .layout-drawn"))
  expect score == counts(tab, "#streak .layout-squares")
  drag_over(tab, [8, 9, 10, 18])
  expect shows_block(tab, [8, 9, 10, 18])
  expect progress(tab) == "6 blocks. 8 plots lie fallow until they're fenced."
  expect tab.count(css(".plot")) == 24 and counts(tab, "#redraw .layout-drawn") != score
  tab.click("Undo")
  expect sown(tab) == before and counts(tab, "#redraw .layout-drawn") == score
  expect tab.is_disabled("Undo")
}

test "a quick drag along a whole row makes one block, and no more" {
  set_time_limit(120s)
  tab = open_pad()
  drag_over(tab, [0, 7])
  expect shows_block(tab, [0, 1, 2, 3]) and picked(tab) == 0
}

test "taps make a T, and a second tap drops a plot" {
  set_time_limit(120s)
  tab = open_pad()
  for cell in [0, 1, 8, 8, 2] { drag_over(tab, [cell]) }

  expect progress(tab) == "3 of 4 plots picked. Add one that shares a side."
  drag_over(tab, [9])
  expect shows_block(tab, [0, 1, 2, 9])
}

test "a drag that ends off the field can be taken up again" {
  set_time_limit(120s)
  tab = open_pad()
  drag_over(tab, [16, 24, 40])
  expect picked(tab) == 2
  drag_over(tab, [24, 26])
  expect shows_block(tab, [16, 24, 25, 26])
}

test "a second finger is ignored, and an interrupted touch changes no block" {
  set_time_limit(120s)
  tab = open_pad()
  touch(tab, 0, 1)
  touch(tab, 9, 10, finger: 2)
  tab.cancel_touch()
  expect picked(tab) == 2 and tab.count(css(".rail")) == 8
  touch(tab, 28, 31)
  tab.finger_up()
  expect shows_block(tab, [28, 29, 30, 31])
}

test "a finger's tap picks a plot once" {
  set_time_limit(120s)
  tab = open_pad()
  tab.tap(css("#cell-5"))
  expect picked(tab) == 1
}

test "the right mouse button picks nothing" {
  set_time_limit(120s)
  tab = open_pad()
  tab.right_click(css("#cell-5"))
  expect picked(tab) == 0
  tab.click(css("#cell-5"))
  expect picked(tab) == 1
}

test "the keys draw a block, and Escape gives up on one" {
  set_time_limit(120s)
  tab = open_pad()
  tab.press_in("Row 1, column 1, block 1", "enter")
  tab.press("escape")
  expect picked(tab) == 0
  press_all(tab, "left space down space down space right enter")
  expect shows_block(tab, [0, 8, 16, 17])
  press_all(tab, "up left")
  expect tab.is_focused(css("#cell-8"))
}

test "Undo takes a half-drawn block first, and a button pressed twice is one step" {
  set_time_limit(120s)
  tab = open_pad()
  tab.click("Rows")
  tab.click("Rows")
  drag_over(tab, [0, 8])
  tab.click("Undo")
  expect picked(tab) == 0 and shows_block(tab, [0, 1, 2, 3])
  tab.click("Undo")
  expect tab.is_disabled("Undo")
}

test "tracing a block that's already there leaves nothing to undo" {
  set_time_limit(120s)
  tab = open_pad()
  drag_over(tab, [0, 1, 9, 8])
  expect shows_block(tab, [0, 1, 8, 9]) and tab.is_disabled("Undo")
}

fn fences(tab: BrowserTab) -> List<Text> {
  List
    .filled_by(tab.count(css(".rail")), at => {
      tab.attribute(css(".fences g:nth-child({at + 1}) .rail"), "d") else panic("it has no path")
    })
    .sorted()
}

test "each Undo brings back the last fences that looked different" {
  set_time_limit(180s)
  tab = open_pad()
  starts = [("Squares", blocks.squares), ("Rows", blocks.east_west)]
  var rng = random.new(1), seen: List<List<Text>> = [fences(tab)]
  for _ in 0..16 {
    (button, start) = starts[rng.below(2)]
    if rng.below(3) == 0 {
      tab.click(button)
    } else {
      for cell in reverse start.blocks[rng.below(8)].cells {
        tab.press_in(css("#cell-{cell}"), "space")
      }
    }

    if seen.last() != fences(tab) { seen.push(fences(tab)) }
  }

  // Some of the steps changed the fences, and some didn't.
  expect 4 < seen.size < 16
  for earlier in reverse seen[..seen.size - 1] {
    tab.click("Undo")
    expect fences(tab) == earlier
  }

  expect tab.is_disabled("Undo")
}

test "an empty field, or one with a single block, has no clear winner" {
  set_time_limit(120s)
  tab = open_pad()
  tab.click("Clear")
  expect counts(tab, "#redraw .layout-drawn").is_empty() and tab.count(css(".plot")) == 0
  drag_over(tab, [0, 3])
  expect verdict(tab) == "No clear winner It takes four blocks to name a winner."
}

test "after Clear, all 32 plots have outlines that don't touch" {
  set_time_limit(120s)
  (width, height) = each((1280, 800), (390, 800))
  tab = open_pad()
  tab.resize(width, height)
  tab.click("Clear")
  expect tab.count(css(".outline")) == 32 and tab.count(css(".rail")) == 0
  boxes = tab.bounding_boxes(css(".outline"))
  for cell, box in boxes {
    if cell % 8 < 7 { expect box.x + box.width + 3.0 < boxes[cell + 1].x }
    if cell < 24 { expect box.y + box.height + 3.0 < boxes[cell + 8].y }
  }
}

test "whatever she has drawn, each plot that she can tap is sown or outlined, and never both" {
  set_time_limit(180s)
  tab = open_pad()
  var rng = random.new(2)
  for chapter in ["redraw", "workshop"] {
    tab.click(css("#{chapter} .layout-drawn .title"))
    for _ in 0..4 {
      start = rng.below(4) * 8 + rng.below(5)
      drag_over(tab, [start, start + 2 + rng.below(2)])
      marks = tab.bounding_boxes(css(".plot, .outline"))
      for spot in tab.bounding_boxes(css(".pad button")) {
        inside = marks.filter(mark => mark.overlaps(spot))
        expect inside.size == 1 and 0.8 * spot.width < inside[0].width < spot.width
      }
    }
  }

  expect tab.count(css(".plot")) < 32
}

test "columns do worse than rows, and drawing along the streak matches the surveyor" {
  set_time_limit(120s)
  tab = open_pad()
  tab.click("Columns")
  across = counts(tab, "#redraw .layout-drawn")[0]
  tab.click("Rows")
  surveyor = counts(tab, "#redraw .layout-surveyed")
  along = counts(tab, "#redraw .layout-drawn")[0]
  expect across < along < surveyor[0]
  expect progress(tab)
    == "8 blocks. You're {surveyor[0] - along} right winners behind the surveyor."

  // The order in which blocks and their plots are drawn makes no difference.
  for block in reverse blocks.surveyed.blocks {
    drag_over(tab, block.cells.reversed().map(cell => Int(cell)))
  }

  expect counts(tab, "#redraw .layout-drawn") == surveyor
  expect progress(tab) == "You've matched our surveyor. Would you like a job?"
}

fn reload_pad(tab: BrowserTab) {
  tab.reload()
  harvest_and_name(tab, "Amber")
  go_to(tab, :redraw)
}

test "her blocks are still there after a reload" {
  set_time_limit(120s)
  tab = open_pad()
  drag_over(tab, [8, 9, 10, 18])
  score = counts(tab, "#redraw .layout-drawn")
  reload_pad(tab)
  expect shows_block(tab, [8, 9, 10, 18]) and counts(tab, "#redraw .layout-drawn") == score
}

test "a cleared field is still empty after a reload, with nothing to undo" {
  set_time_limit(120s)
  tab = open_pad()
  tab.click("Clear")
  reload_pad(tab)
  empty = "0 blocks. 32 plots lie fallow until they're fenced."
  expect progress(tab) == empty
  tab.press_in(css("#undo"), "enter")
  expect progress(tab) == empty and tab.count(css(".rail")) == 0
  drag_over(tab, [0, 1, 9, 8])
  expect progress(tab) == "1 block. 28 plots lie fallow until they're fenced."
}

test "however she last changed her blocks, the next visit has them" {
  set_time_limit(180s)
  tab = open_pad()
  tab.click("Columns")
  match each("Rows", "Clear", "Undo", "taps") {
    "taps" => for cell in [0, 1, 2, 9] { drag_over(tab, [cell]) }
    button => tab.click(button)
  }

  left = fences(tab)
  tab.close()
  expect fences(open_pad()) == left
}

test "two tabs draw on the same blocks, and neither can undo the other's" {
  set_time_limit(180s)
  (one, other) = (open_pad(), open_pad())
  drag_over(one, [0, 3])
  expect becomes_true(2s, () => fences(other) == fences(one))
  drag_over(other, [28, 31])
  expect becomes_true(2s, () => fences(other) == fences(one))
  expect shows_block(one, [0, 1, 2, 3]) and shows_block(one, [28, 29, 30, 31])
  expect one.is_disabled("Undo") and not other.is_disabled("Undo")
}

test "saved text that isn't proper blocks gives way to the squares" {
  set_time_limit(180s)
  tab = open_pad()
  squares = fences(tab)
  tab.click("Clear")
  expect tab.stored(:local, "blocks") == "[]"
  tab.store(:local, "blocks", each("[[0,1,2", "[[29,30,31,32]]", "[[0,1,2,31]]"))
  reload_pad(tab)
  expect fences(tab) == squares
}

test "she can draw and undo when nothing can be saved" {
  set_time_limit(120s)
  tab = open_pad()
  tab.set_storage_full(true)
  drag_over(tab, [0, 3])
  drag_over(tab, [0, 24])
  expect shows_block(tab, [0, 8, 16, 24])
  tab.click("Undo")
  expect shows_block(tab, [0, 1, 2, 3])
}
