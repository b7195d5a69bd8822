// The soil's fertility as a contour map, which is darker where it's richer.
import office/unit { Unit }
import ../rules/contours { Surface }
import ../rules/grid
import ../rules/soil { Terrain }

const cell_size = 1000
const width = grid.columns * cell_size
const height = grid.rows * cell_size

// These are in bushels per acre.
const fertility_levels = [-10, -8, -6, -4, -2, 0, 2, 4, 6, 8, 10]
const wetness_levels = [3, 6, 9, 12]

fn surface_of(amount_at: fn(F64, F64) -> F64) -> Surface {
  scale = F64(cell_size)
  Surface.sampled(width, height, cell_size / 8, (x, y) => amount_at(x / scale, y / scale))
}

pub view SoilMap(terrain: Terrain) {
  live fertility = surface_of((x, y) => terrain.fertility_at(x, y))
  live wetness = surface_of((x, y) => terrain.wetness_at(x, y))

  <svg class="soil" viewBox="0 0 {width} {height}" role="img" aria-label="Map of the soil">
    for level in fertility_levels {
      <path d={@fertility.above(F64(level))} fill="hsl({32 - level} 42% {57 - level * 7 / 2}%)"/>
    }
    if terrain.ground.streak > 0 {
      for level in wetness_levels { <path class="water" d={@wetness.above(F64(level))}/> }
    }
  </svg>
}

pub view SoilKey(terrain: Terrain, unit: Unit) {
  <p class="soil-key">
    <span>"Poor soil" <i class="ramp"></i> "Rich"</span>
    if terrain.ground.streak > 0 { <span><i class="wet"></i> "Wet"</span> }
    <span class="unit">{unit.title}</span>
  </p>
}
