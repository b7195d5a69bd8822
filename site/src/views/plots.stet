// Each plot of a trial, with its wheat and its yield.
import office/figures { weight }
import office/unit { Unit }
import office/wheat { Wheat }
import ../rules/fence { cell_size }
import ../rules/grid { Cell, column_of, row_of }
import ../rules/planting { Planting }
import ../rules/study { Trial }

// A block is known by where it lies, so that it stays put when another is removed.
fn key_of(planted: Planting, replicate: Int) -> Int {
  if planted.is_blocked { planted.replicates[replicate].sorted()[0] } else { replicate }
}

// A plot keeps its element from one layout to the next, so it slides to its new place.
pub view Plots(trial: Trial, unit: Unit) {
  cut = trial.planting.cut

  <div class="plots" style.--width={cut.width} style.--height={cut.height}>
    for at, plots in trial.planting.replicates key key_of(trial.planting, at) {
      for wheat in Wheat.all key wheat {
        plot = plots[Int(wheat)]
        <div
          class="plot wheat-{wheat.name}"
          style.--column={column_of(plot)}
          style.--row={row_of(plot)}
        >
          <div class="sheaf"></div>
          <div class="tag">
            <b>
              {if cut.width > 1 { wheat.title } else { wheat.letter }}
            </b>
            " {weight(trial.harvest.replicates[at][Int(wheat)], unit)}"
          </div>
        </div>
      }
    }
  </div>
}

pub view Fences(blocks: List<List<Cell>>) {
  <svg
    class="fences"
    viewBox="0 0 {grid.columns * cell_size} {grid.rows * cell_size}"
    role="img"
    aria-label={blocks.size.with_noun("block", "blocks")}
  >
    for block in blocks.map(cells => fence.around(cells.sorted())) {
      <g><path class="shadow" d={block}/><path class="rail" d={block}/></g>
    }
  </svg>
}
