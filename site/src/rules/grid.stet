// The field is a grid of cells, numbered in reading order from the northwest corner. A cell is
// the smallest plot that can be sown.

pub const columns = 8
pub const rows = 4
pub const cell_count = columns * rows

pub type Cell = Int where 0 <= it < cell_count

pub const cells: List<Cell> = List.filled_by(cell_count, cell => cell)

pub fn column_of(cell: Cell) -> Int { cell % columns }

pub fn row_of(cell: Cell) -> Int { cell / columns }

pub fn cell_at(column: Int, row: Int) -> Cell? {
  claim (result is not none) == (0 <= column < columns and 0 <= row < rows)
  claim if result is some(cell) { column_of(cell) == column and row_of(cell) == row }

  if 0 <= column < columns and 0 <= row < rows { row * columns + column } else { none }
}

// Neighbors share a side. A shared corner isn't enough.
pub fn are_neighbors(a: Cell, b: Cell) -> Bool {
  claim result == ((a - b).abs() == columns or ((a - b).abs() == 1 and row_of(a) == row_of(b)))

  (column_of(a) - column_of(b)).abs() + (row_of(a) - row_of(b)).abs() == 1
}

expect cells.filter(cell => are_neighbors(9, cell)) == [1, 8, 10, 17]
expect cells.filter(cell => are_neighbors(7, cell)) == [6, 15]
