// Turns a smooth surface into filled contours, by marching squares.

// Heights on a square lattice, a row at a time. `step` is the distance between two of them.
pub type Surface { heights: List<List<F64>>, step: Int }

type Point { x: Int, y: Int, height: F64 }

pub fn Surface.sampled(
  width: Int,
  height: Int,
  step: Int,
  height_at: fn(F64, F64) -> F64,
) -> Surface {
  heights = List.filled_by(height / step + 1, row => {
    List.filled_by(width / step + 1, column => height_at(F64(column * step), F64(row * step)))
  })

  Surface { heights, step }
}

// An SVG path that covers everywhere that's higher than `level`.
pub fn Surface.above(self, level: F64) -> Text {
  var path = ""
  for row in 0..@heights.size - 1 {
    // Squares that are wholly above the level are joined into runs, which keeps the path short.
    var run_start = 0
    last = @heights[row].size - 1
    for column in 0..last {
      corners = [
        @point(column, row), @point(column + 1, row),
        @point(column + 1, row + 1), @point(column, row + 1),
      ]

      if corners.all(corner => corner.height > level) { continue }
      if run_start < column { path.add(@run(row, run_start, column)) }
      if corners.any(corner => corner.height > level) { path.add(part_above(corners, level)) }
      run_start = column + 1
    }

    if run_start < last { path.add(@run(row, run_start, last)) }
  }

  path
}

fn Surface.point(self, column: Int, row: Int) -> Point {
  Point { x: column * @step, y: row * @step, height: @heights[row][column] }
}

fn Surface.run(self, row: Int, from: Int, to: Int) -> Text {
  "M{from * @step},{row * @step}H{to * @step}v{@step}H{from * @step}Z"
}

fn part_above(corners: [Point], level: F64) -> Text {
  var points = List<Text>()
  for at, from in corners {
    to = corners[(at + 1) % corners.size]
    if from.height > level { points.push("{from.x},{from.y}") }
    if (from.height > level) != (to.height > level) {
      share = (level - from.height) / (to.height - from.height)
      points.push("{between(from.x, to.x, share)},{between(from.y, to.y, share)}")
    }
  }

  "M{points.join(" ")}Z"
}

fn between(from: Int, to: Int, share: F64) -> Int {
  from + (F64(to - from) * share).round().to_int_clamped()
}

test "a contour cuts a slope where it reaches the level" {
  slope = Surface.sampled(30, 10, 10, (x, _) => x)
  expect slope.above(4.0) == "M4,0 10,0 10,10 4,10ZM10,0H30v10H10Z"
  expect slope.above(-1.0) == "M0,0H30v10H0Z"
  expect slope.above(30.0) == ""
}

test "a contour cuts off a high corner" {
  expect Surface.sampled(10, 10, 10, (x, y) => x + 2.0 * y).above(24.0) == "M10,7 10,10 4,10Z"
}
