// Drawing blocks by hand. Plots are picked into a draft, and the fourth makes it a block.
import ./blocks { Block, Blocking, can_join }
import ./grid { Cell }
import ./wheat { wheat_count }

pub type Sketch { pub readonly blocking: Blocking, pub readonly draft: List<Cell> }
  // A draft is always the start of a proper block.
  claim @draft.size < wheat_count
  claim every at, cell in @draft { can_join(@draft[..at], cell) }

pub fn Sketch.new(blocking: Blocking) -> Sketch { Sketch { blocking, draft: [] } }

// A drag has reached this plot. It's passed over unless it can join the draft.
pub fn Sketch.extend(edit self, cell: Cell) {
  if not can_join(@draft, cell) { return }
  cells = @draft + [cell]
  if Block.of(cells) is some(block) {
    @blocking.add(block)
    @draft = []
  } else {
    @draft = cells
  }
}

// Picking a plot of the draft drops it, and those that came after it. Picking one that's away from
// the draft starts a new draft there.
pub fn Sketch.pick(edit self, cell: Cell) {
  if @draft.find(cell) is some(at) {
    @draft.truncate(at)
  } else if can_join(@draft, cell) {
    @extend(cell)
  } else {
    @draft = [cell]
  }
}

pub fn Sketch.drop_draft(edit self) { @draft = [] }

pub fn Sketch.fallow_plots(self) -> Int { grid.cell_count - @blocking.blocks.size * wheat_count }
