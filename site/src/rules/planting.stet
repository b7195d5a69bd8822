// Which wheat goes where. Nothing here can see the soil.
import random { Rng }
import ./blocks { Block, Blocking }
import ./grid { Cell, column_of, row_of }
import ./wheat { Wheat, wheat_count }

// How finely the field is cut into plots. The sizes are in cells.
pub table Cut | repeats: Int | width: Int | height: Int {
  quarters    | 1            | 4          | 2
  eighths     | 2            | 2          | 2
  sixteenths  | 4            | 2          | 1
  cells       | 8            | 1          | 1
}

// A plot is known by the cell in its northwest corner.
pub fn Cut.cells_of(self, corner: Cell) -> List<Cell> {
  List.filled_by(@width * @height, at => corner + at / @width * grid.columns + at % @width)
}

// A replicate is a plot for each wheat, listed in the order of `Wheat.all`. In a blocked planting,
// each replicate is one block. In any other, how the plots are grouped means nothing.
pub type Planting {
  pub readonly cut: Cut,
  pub readonly replicates: List<List<Cell>>,
  pub readonly is_blocked: Bool,
}
  claim every replicate in @replicates { replicate.size == wheat_count }

pub fn Planting.plots_of(self, wheat: Wheat) -> List<Cell> {
  @replicates.map(replicate => replicate[Int(wheat)])
}

// The four wheats in a square of two by two, in reading order.
pub type Pattern { pub readonly wheats: List<Wheat> }
  claim @wheats.size == wheat_count and every wheat: Wheat { @wheats.has(wheat) }

pub fn Pattern.new() -> Pattern { Pattern { wheats: [:amber, :bluejay, :cricket, :damson] } }

pub fn Pattern.of(wheats: [Wheat]) -> Pattern? {
  if wheats.size != wheat_count or not Wheat.all.all(wheat => wheats.has(wheat)) { return none }
  Pattern { wheats }
}

// Repeats the pattern across the field, like wallpaper.
pub fn tidy(pattern: Pattern, cut: Cut) -> Planting {
  (across, down) = (cut.width * 2, cut.height * 2)
  squares = grid.cells.filter(cell => column_of(cell) % across == 0 and row_of(cell) % down == 0)
  replicates = squares.map(square => Wheat.all.map(wheat => plot_in(square, pattern, cut, wheat)))
  Planting { cut, replicates, is_blocked: false }
}

fn plot_in(square: Cell, pattern: Pattern, cut: Cut, wheat: Wheat) -> Cell {
  place = pattern.wheats.find(wheat) else panic("a pattern has every wheat")
  square + place / 2 * cut.height * grid.columns + place % 2 * cut.width
}

// Deals out the whole field at random, eight plots to each wheat.
pub fn shuffled(edit rng: Rng) -> Planting {
  deck = in_random_order(grid.cells, edit rng)
  replicates = List.filled_by(Cut.cells.repeats, hand => {
    Wheat.all.map(wheat => deck[hand * wheat_count + Int(wheat)])
  })

  Planting { cut: :cells, replicates, is_blocked: false }
}

// Deals out each block by itself. Plots that aren't in a block lie fallow.
pub fn in_blocks(blocking: Blocking, edit rng: Rng) -> Planting {
  claim result.is_blocked and result.cut == :cells

  // Shuffling stays within blocks.
  claim result.replicates.size == blocking.blocks.size
  claim every at, block in blocking.blocks { is_permutation(result.replicates[at], block.cells) }

  // Of all the plots that a wheat has in the field, exactly one is in each block.
  claim every block in blocking.blocks {
    every wheat: Wheat {
      result.plots_of(wheat).count(plot => block.cells.has(plot)) == 1
    }
  }

  seed = rng.next()
  replicates = blocking.blocks.map(block => dealt(block, seed))
  planted = Planting { cut: :cells, replicates, is_blocked: true }

  prove every at, block in blocking.blocks {
    every wheat: Wheat {
      planted.plots_of(wheat).count(plot => block.cells.has(plot)) == 1
    }
  } by {
    only_its_own(blocking, planted.plots_of(wheat), at)
  }

  planted
}

// If one plot is taken from each block, a block holds just one of them, since blocks don't overlap.
proof fn only_its_own(blocking: Blocking, plots: [Cell], at: Int) {
  require plots.size == blocking.blocks.size, 0 <= at < plots.size
  require every i, block in blocking.blocks { block.cells.has(plots[i]) }
  claim plots.count(plot => blocking.blocks[at].cells.has(plot)) == 1
}

// A block's order depends only on the seed and on which plots it has. So drawing one block leaves
// the others as they were, and the same blocks get the same score however they were drawn.
fn dealt(block: Block, seed: u64) -> List<Cell> {
  claim is_permutation(result, block.cells)

  cells = block.cells.sorted()
  var rng = random.stream(seed, cells[0])
  in_random_order(cells, edit rng)
}

fn in_random_order(cells: [Cell], edit rng: Rng) -> List<Cell> {
  claim is_permutation(result, cells)

  var deck: List<Cell> = cells
  rng.shuffle(edit deck)
  deck
}
