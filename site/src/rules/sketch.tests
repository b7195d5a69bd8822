fn picked(cells: [Cell]) -> Sketch {
  var sketch = Sketch(blocks.squares)
  for cell in cells { sketch.pick(cell) }

  sketch
}

test "the blocks don't change until the fourth plot is picked" {
  expect picked([0, 1, 2]).blocking == blocks.squares

  sketch = picked([0, 1, 2, 9])
  expect sketch.draft == [] and sketch.blocking.blocks[6].cells == [0, 1, 2, 9]
  expect sketch.fallow_plots() == 4
}

test "a plot that's away from the draft starts another" { expect picked([0, 1, 10]).draft == [10] }

test "picking a plot again can't leave the draft in two pieces" {
  expect picked([0, 1, 2, 1]).draft == [0]
}

test "a drag passes over plots that it has, or that don't touch the draft" {
  var sketch = picked([0, 1])
  sketch.extend(0)
  sketch.extend(10)
  expect sketch.draft == [0, 1]
}

test "the fallow plots are those in no block" (steps: List<Bool>) {
  var sketch = Sketch(blocks.squares), at = 0
  for goes_east in steps {
    at = (at + (if goes_east { 1 } else { grid.columns })) % grid.cell_count
    sketch.pick(at)
  }

  expect sketch.fallow_plots() == grid.cells.count(cell => sketch.blocking.block_at(cell) is none)
}
