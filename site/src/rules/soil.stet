// The ground under a trial. Positions are in cells, from the field's northwest corner.
import math { pi }
import random { Rng }
import extra/perlin
import ./grid { column_of, row_of }

// A kind of land: how strong each of its flaws is, in bushels per acre.
pub data Ground { patches: Int, orchard: Int = 0, streak: Int = 0 }

// The standard deviation of a cell's luck with weather, birds and weighing, in bushels per acre.
const luck_spread = 2.0

// One field in one year. `soil` and `luck` are what each cell adds to the yield of any wheat, in
// tenths of a bushel per acre.
pub data Field { terrain: Terrain, soil: List<Int>, luck: List<Int> }

pub type Terrain { pub readonly ground: Ground, patch_seed: u64, first_tree: (F64, F64), rain: F64 }

// The same numbers are drawn whatever the ground, so a field keeps its patches and its luck when
// it's given an orchard or a streak.
pub fn Field.new(ground: Ground, seed: Int, number: Int) -> Field {
  var rng = random.stream(seed, number)
  terrain = Terrain {
    ground,
    patch_seed: rng.next(),
    first_tree: (tree_offset(edit rng), tree_offset(edit rng)),
    rain: 0.7 + 0.6 * rng.float(),
  }

  soil = grid.cells.map(cell => {
    tenths(terrain.fertility_at(F64(column_of(cell)) + 0.5, F64(row_of(cell)) + 0.5))
  })

  var luck = List<Int>()
  for _ in grid.cells { luck.push(tenths(luck_spread * rng.normal())) }

  Field { terrain, soil, luck }
}

fn tree_offset(edit rng: Rng) -> F64 { F64(rng.below(2)) + 0.2 + 0.6 * rng.float() }

fn tenths(bushels: F64) -> Int { (bushels * 10.0).round().to_int_clamped() }

// What the soil at a point adds to a yield, in bushels per acre.
pub fn Terrain.fertility_at(self, x: F64, y: F64) -> F64 {
  @patch_at(x, y) + @orchard_at(x, y) - @wetness_at(x, y)
}

fn Terrain.patch_at(self, x: F64, y: F64) -> F64 {
  // This noise is always zero on its own grid, so each field starts at a different place in it.
  (east, south) = (F64(@patch_seed % 101), F64(@patch_seed % 103))
  noise = perlin.Noise { grid_spacing: 9.0, seed: @patch_seed, octaves: 2, gain: 0.3 }
  F64(@ground.patches) * noise.sample(x + east, y + south)
}

// An old orchard leaves a rich spot where each tree was manured, two cells apart each way.
fn Terrain.orchard_at(self, x: F64, y: F64) -> F64 {
  (tree_x, tree_y) = @first_tree
  nearness = ((x - tree_x) * pi / 2.0).cos() * ((y - tree_y) * pi / 2.0).cos()
  F64(@ground.orchard) * nearness.powi(4)
}

// What waterlogging takes from a yield. The streak lies in the same place in every field, as one
// that a farmer knows about would, but some years are wetter than others.
pub fn Terrain.wetness_at(self, x: F64, y: F64) -> F64 {
  middle = 2.0 + 0.7 * ((x - 2.5) * 0.7).sin()
  F64(@ground.streak) * @rain * (-((y - middle) / 0.7).powi(2)).exp()
}
