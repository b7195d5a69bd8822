// The outline of a group of cells, as an SVG path.
import ./grid { Cell, cell_at, column_of, row_of }

pub const cell_size = 100

// A fence stands a little inside its block, so that two blocks have a lane between them.
const inset = 3
const half = cell_size / 2

pub fn around(cells: [Cell]) -> Text {
  var path = ""
  for cell in cells {
    for (east, south) in [(0, -1), (1, 0), (0, 1), (-1, 0)] {
      if not goes_on(cells, cell, east, south) { path.add(side(cells, cell, east, south)) }
    }
  }

  path
}

fn goes_on(cells: [Cell], from: Cell, east: Int, south: Int) -> Bool {
  cell_at(column_of(from) + east, row_of(from) + south) is some(next) and cells.has(next)
}

// The stretch of fence on the side of a cell that faces this way.
fn side(cells: [Cell], cell: Cell, east: Int, south: Int) -> Text {
  x = column_of(cell) * cell_size + half + east * (half - inset)
  y = row_of(cell) * cell_size + half + south * (half - inset)
  ends = [(south, -east), (-south, east)].map(((dx, dy)) => {
    length = reach(goes_on(cells, cell, dx, dy), goes_on(cells, cell, dx + east, dy + south))
    "{x + dx * length},{y + dy * length}"
  })

  "M{ends.join(" ")}"
}

// A side stops short at an outer corner, and runs on at an inner one.
table reach(has_cell_beside: Bool, has_cell_diagonal: Bool) -> Int {
  false | _     => half - inset
  true  | false => half
  true  | true  => half + inset
}

expect around([9]) == "M103,103 197,103M197,103 197,197M197,197 103,197M103,197 103,103"

test "an L of three cells has eight sides, and two of them meet at its inner corner" {
  sides = around([0, 1, 8]).split('M').list()
  expect sides[1..].size == 8 and sides.has("197,97 97,97") and sides.has("97,97 97,197")
}
