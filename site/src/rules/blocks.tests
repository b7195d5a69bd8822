import ./grid

test "a block is four different plots in one piece" {
  expect Block.of([0, 1, 9, 10]) is not none
  expect Block.of([0, 1, 2]) is none
  expect Block.of([0, 1, 2, 3, 4]) is none
  expect Block.of([0, 1, 0, 8]) is none
  expect Block.of([0, 1, 10, 11]) is none
}

test "a block doesn't wrap round the edge of the field" { expect Block.of([6, 7, 8, 9]) is none }

test "a new block replaces just those that it overlaps" {
  var blocking = copy north_south
  blocking.add(Block.of([1, 2, 9, 10]) else panic("it's a square"))
  expect blocking.blocks.map(block => block.cells[0]) == [0, 3, 4, 5, 6, 7, 1]
  expect blocking.block_at(10) == 6
  expect blocking.block_at(17) is none
}

test "the ready-made blocks cover the field" {
  blocking = each(north_south, east_west, squares, surveyed)
  expect grid.cells.all(cell => blocking.block_at(cell) is not none)
}
