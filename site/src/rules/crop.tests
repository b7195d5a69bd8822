import ./planting { Pattern }
import ./soil { Ground }

// Each cell's soil is ten times its number, and only the last cell has any luck.
fn sloping_field() -> Field {
  Field {
    ..Field(Ground { patches: 0 }, 0, 0),
    soil: grid.cells.map(cell => cell * 10),
    luck: grid.cells.map(cell => if cell == 31 { -80 } else { 0 }),
  }
}

test "a plot yields its wheat's worth, plus the average of its cells' soil and luck" {
  quarters = harvest(planting.tidy(Pattern(), :quarters), sloping_field(), 4)
  expect quarters.replicates == [[600 + 55, 590 + 95, 640 + 215, 595 + 255 - 10]]
}

test "each small plot is weighed by itself" {
  cells = harvest(planting.tidy(Pattern(), :cells), sloping_field(), 1)
  expect cells.replicates.size == 8
  expect cells.replicates[7] == [600 + 220, 590 + 230, 610 + 300, 595 + 310 - 80]
}
