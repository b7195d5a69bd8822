// Blocks are groups of neighboring plots, with room for one plot of each wheat.
import office/wheat { wheat_count }
import ./grid { Cell, are_neighbors }

// Whether a cell can be added to a group, and leave it in one piece.
pub fn can_join(group: [Cell], cell: Cell) -> Bool {
  spec is_new = every other in group { other != cell }
  spec touches = any other in group { are_neighbors(cell, other) }
  claim result == (group.size == 0 or (is_new and touches))

  not group.has(cell) and (group.is_empty() or group.any(other => are_neighbors(other, cell)))
}

pub type Block { pub readonly cells: List<Cell> }
  claim @cells.size == wheat_count
  claim every later in 0..@cells.size {
    every earlier in 0..later { @cells[earlier] != @cells[later] }
  }
  // Each plot touches an earlier one, so the block is in one piece.
  claim every later in 1..@cells.size {
    any earlier in 0..later { are_neighbors(@cells[earlier], @cells[later]) }
  }

pub fn Block.of(cells: [Cell]) -> Block? {
  claim (result is not none)
    == (cells.size == wheat_count and every at, cell in cells { can_join(cells[..at], cell) })
  claim if result is some(block) { block.cells == cells }

  if cells.size != wheat_count { return none }
  for at, cell in cells {
    if not can_join(cells[..at], cell) { return none }
  }

  Block { cells }
}

pub fn Block.overlaps(self, other: Block) -> Bool {
  claim result == any cell: Cell { @cells.has(cell) and other.cells.has(cell) }

  @cells.any(cell => other.cells.has(cell))
}

// The blocks that are marked out on a field. They needn't cover it.
pub type Blocking { pub readonly blocks: List<Block> }
  // No plot is in two blocks.
  claim every i, a in @blocks {
    every j, b in @blocks {
      i == j or every cell in a.cells { not b.cells.has(cell) }
    }
  }

pub fn Blocking.new() -> Blocking { Blocking { blocks: [] } }

// Adds a block, in place of any that it overlaps.
pub fn Blocking.add(edit self, block: Block) {
  claim @blocks == (old @blocks).filter(other => not other.overlaps(block)) + [block]

  @blocks.retain(other => not other.overlaps(block))
  @blocks.push(block)
}

pub fn Blocking.block_at(self, cell: Cell) -> Int? {
  claim every at, block in @blocks { (result == at) == block.cells.has(cell) }
  claim if result is some(at) { 0 <= at < @blocks.size }

  @blocks.find_where(block => block.cells.has(cell))
}

// Which plots are fenced together, whatever order they were drawn in.
pub fn Blocking.outline(self) -> List<List<Cell>> {
  @blocks.map(block => block.cells.sorted()).sorted()
}

pub fn Blocking.of(groups: [List<Cell>]) -> Blocking? {
  var blocking = Blocking()
  for cells in groups { blocking.add(try Block.of(cells)) }

  blocking
}

fn marked_out(groups: List<List<Cell>>) -> Blocking {
  Blocking.of(groups) else panic("a ready-made block is broken")
}

// Repeats one shape, which is given as it would lie in the northwest corner.
fn tiled(shape: [Cell], corners: [Cell]) -> Blocking {
  marked_out(corners.map(corner => shape.map(cell => corner + cell)))
}

pub const north_south = tiled([0, 8, 16, 24], [0, 1, 2, 3, 4, 5, 6, 7])
pub const east_west = tiled([0, 1, 2, 3], [0, 4, 8, 12, 16, 20, 24, 28])
pub const squares = tiled([0, 1, 8, 9], [0, 2, 4, 6, 16, 18, 20, 22])

// These follow the bends of the wet streak, and keep wet plots with wet and dry with dry.
pub const surveyed = marked_out([
  [0, 1, 2, 3], [4, 5, 6, 7], [8, 9, 10, 18], [11, 12, 13, 14],
  [15, 23, 31, 30], [16, 17, 24, 25], [19, 20, 21, 22], [26, 27, 28, 29],
])
