// Which wheat goes where. Nothing here can see the soil.
import random { Rng }
import office/wheat { Wheat, wheat_count }
import ./blocks { Block, Blocking }
import ./grid { Cell, column_of, row_of }

part proofs/planting

// How finely the field is cut into plots. The sizes are in cells.
pub table Cut | repeats: Int | width: Int | height: Int {
  quarters    | 1            | 4          | 2
  eighths     | 2            | 2          | 2
  sixteenths  | 4            | 2          | 1
  cells       | 8            | 1          | 1
}

// A plot is known by the cell in its northwest corner.
pub spec fn Cut.is_plot(self, corner: Cell) -> Bool {
  column_of(corner) % @width == 0 and row_of(corner) % @height == 0
}

pub spec fn Cut.covers(self, corner: Cell, cell: Cell) -> Bool {
  0 <= column_of(cell) - column_of(corner) < @width and 0 <= row_of(cell) - row_of(corner) < @height
}

// So a planting that sows every plot once leaves no ground bare, and sows none twice.
pub proof fn plots_tile_the_field(cut: Cut, cell: Cell) {
  claim grid.cells.count(corner => cut.is_plot(corner) and cut.covers(corner, cell)) == 1
}

pub fn Cut.cells_of(self, corner: Cell) -> List<Cell> {
  claim if @is_plot(corner) {
    every cell: Cell { result.has(cell) == @covers(corner, cell) }
  }

  claim result.size == @width * @height

  List.filled_by(@width * @height, at => corner + at / @width * grid.columns + at % @width)
}

// A replicate is a plot for each wheat, listed in the order of `Wheat.all`. In a blocked planting,
// each replicate is one block. In any other, how the plots are grouped means nothing.
pub type Planting {
  pub readonly cut: Cut,
  pub readonly replicates: List<List<Cell>>,
  pub readonly is_blocked: Bool,
}
  claim every replicate in @replicates { replicate.size == wheat_count }
  claim every replicate in @replicates {
    every plot in replicate { @cut.is_plot(plot) }
  }
  claim has_no_plot_twice(@replicates)

spec fn has_no_plot_twice(replicates: [List<Cell>]) -> Bool {
  opaque
  every i, one in replicates {
    every j, other in replicates {
      every a in 0..one.size {
        every b in 0..other.size { one[a] != other[b] or (i == j and a == b) }
      }
    }
  }
}

pub fn Planting.plots_of(self, wheat: Wheat) -> List<Cell> {
  claim never panics

  @replicates.map(replicate => replicate[Int(wheat)])
}

pub spec fn Planting.sows(self, plot: Cell) -> Bool {
  any replicate in @replicates { replicate.has(plot) }
}

// Every plot is sown, and each wheat has as many.
pub spec fn Planting.shares_out_the_field(self) -> Bool {
  is_all_sown = every plot: Cell { @sows(plot) or not @cut.is_plot(plot) }
  is_all_sown and every wheat: Wheat { @plots_of(wheat).size == @cut.repeats }
}

// The four wheats in a square of two by two, in reading order.
pub type Pattern { pub readonly wheats: List<Wheat> }
  claim @wheats.size == wheat_count and every wheat: Wheat { @wheats.has(wheat) }

pub fn Pattern.new() -> Pattern { Pattern { wheats: [:amber, :bluejay, :cricket, :damson] } }

pub fn Pattern.of(wheats: [Wheat]) -> Pattern? {
  claim (result is not none)
    == (wheats.size == wheat_count and every wheat: Wheat { wheats.has(wheat) })
  claim if result is some(pattern) { pattern.wheats == wheats }

  if wheats.size != wheat_count or not Wheat.all.all(wheat => wheats.has(wheat)) { return none }
  Pattern { wheats }
}

pub spec fn Planting.follows(self, pattern: Pattern) -> Bool {
  every wheat: Wheat {
    every plot in @plots_of(wheat) { pattern.wheats[place_in_square(@cut, plot)] == wheat }
  }
}

// Repeats the pattern across the field, like wallpaper.
pub fn tidy(pattern: Pattern, cut: Cut) -> Planting {
  claim not result.is_blocked and result.cut == cut
  claim result.shares_out_the_field()
  claim result.follows(pattern)

  squares = squares_of(cut)
  replicates = squares.map(square => Wheat.all.map(wheat => plot_in(square, pattern, cut, wheat)))
  proof fills_every_square(pattern, cut, squares, replicates)
  Planting { cut, replicates, is_blocked: false }
}

// The corner of the square of two plots by two that a cell lies in.
spec fn square_around(cut: Cut, cell: Cell) -> Cell {
  claim column_of(result) % (cut.width * 2) == 0 and row_of(result) % (cut.height * 2) == 0 by {
    cases cut
  }

  cell - row_of(cell) % (cut.height * 2) * grid.columns - column_of(cell) % (cut.width * 2)
}

// Which of its square's four plots a cell lies in, in reading order.
spec fn place_in_square(cut: Cut, cell: Cell) -> Int {
  claim 0 <= result < wheat_count

  row_of(cell) / cut.height % 2 * 2 + column_of(cell) / cut.width % 2
}

fn squares_of(cut: Cut) -> List<Cell> {
  claim result.size == cut.repeats by { cases cut }
  claim result.all_distinct(square => square)
  claim every square in result { square_around(cut, square) == square } by { cases cut }
  claim every cell: Cell { result.has(square_around(cut, cell)) }

  prove every cell: Cell { grid.cells[cell] == cell and grid.cells.has(cell) }
  (across, down) = (cut.width * 2, cut.height * 2)
  grid.cells.filter(cell => column_of(cell) % across == 0 and row_of(cell) % down == 0)
}

fn plot_in(square: Cell, pattern: Pattern, cut: Cut, wheat: Wheat) -> Cell {
  proved require square_around(cut, square) == square
  claim cut.is_plot(result) and square_around(cut, result) == square
  claim pattern.wheats[place_in_square(cut, result)] == wheat

  place = pattern.wheats.find(wheat) else panic("a pattern has every wheat")
  square + place / 2 * cut.height * grid.columns + place % 2 * cut.width
}

// Deals out the whole field at random, eight plots to each wheat.
pub fn shuffled(edit rng: Rng) -> Planting {
  claim not result.is_blocked and result.cut == :cells
  claim result.shares_out_the_field()

  deck = in_random_order(grid.cells, edit rng)
  replicates = List.filled_by(Cut.cells.repeats, hand => {
    Wheat.all.map(wheat => deck[hand * wheat_count + Int(wheat)])
  })

  proof deals_the_whole_deck(deck, replicates)
  Planting { cut: :cells, replicates, is_blocked: false }
}

// Deals out each block by itself. Plots that aren't in a block lie fallow.
pub fn in_blocks(blocking: Blocking, edit rng: Rng) -> Planting {
  claim result.is_blocked and result.cut == :cells

  // Shuffling stays within blocks.
  claim result.replicates.size == blocking.blocks.size
  claim every at, block in blocking.blocks { is_permutation(result.replicates[at], block.cells) }

  // Of all the plots that a wheat has in the field, exactly one is in each block.
  claim every block in blocking.blocks {
    every wheat: Wheat {
      result.plots_of(wheat).count(plot => block.cells.has(plot)) == 1
    }
  }

  seed = rng.next()
  replicates = blocking.blocks.map(block => dealt(block, seed))
  proof blocks_share_no_plot(blocking, replicates)
  planted = Planting { cut: :cells, replicates, is_blocked: true }

  prove every at, block in blocking.blocks {
    every wheat: Wheat {
      planted.plots_of(wheat).count(plot => block.cells.has(plot)) == 1
    }
  } by {
    only_its_own(blocking, planted.plots_of(wheat), at)
  }

  planted
}

// A block's order depends only on the seed and on which plots it has. So drawing one block leaves
// the others as they were, and the same blocks get the same score however they were drawn.
fn dealt(block: Block, seed: u64) -> List<Cell> {
  claim is_permutation(result, block.cells)

  cells = block.cells.sorted()
  var rng = random.stream(seed, cells[0])
  in_random_order(cells, edit rng)
}

fn in_random_order(cells: [Cell], edit rng: Rng) -> List<Cell> {
  claim is_permutation(result, cells)

  var deck: List<Cell> = cells
  rng.shuffle(edit deck)
  deck
}
