// Drawing blocks by hand. Plots are picked into a draft, and the fourth makes it a block.
import office/wheat { wheat_count }
import ./blocks { Block, Blocking, can_join }
import ./grid { Cell }

pub type Sketch { pub readonly blocking: Blocking, pub readonly draft: List<Cell> }
  // A draft is always the start of a proper block.
  claim @draft.size < wheat_count
  claim every at, cell in @draft { can_join(@draft[..at], cell) }

pub fn Sketch.new(blocking: Blocking) -> Sketch {
  claim identical(result.blocking, blocking) and result.draft.is_empty()

  Sketch { blocking, draft: [] }
}

// The plot has joined the draft. If it was the fourth, the draft has become a block, in place of
// just those that it overlaps.
spec fn has_added(before: Sketch, after: Sketch, cell: Cell) -> Bool {
  if before.draft.size < wheat_count - 1 {
    return after.draft == before.draft + [cell] and identical(after.blocking, before.blocking)
  }

  made = after.blocking.blocks.last() else return false
  kept = before.blocking.blocks.filter(block => not block.overlaps(made))
  made.cells == before.draft + [cell]
    and after.blocking.blocks == kept + [made]
    and after.draft.is_empty()
}

// She never loses a block that she didn't draw on.
spec fn keeps_untouched_blocks(before: Sketch, after: Sketch, cell: Cell) -> Bool {
  every block in before.blocking.blocks {
    after.blocking.blocks.has(block)
      or any plot in block.cells { plot == cell or before.draft.has(plot) }
  }
}

// A drag has reached this plot. It's passed over unless it can join the draft.
pub fn Sketch.extend(edit self, cell: Cell) {
  claim if can_join(old @draft, cell) { has_added(old self, self, cell) }
  claim if not can_join(old @draft, cell) { identical(self, old self) }
  claim keeps_untouched_blocks(old self, self, cell)

  if not can_join(@draft, cell) { return }
  cells = @draft + [cell]
  if Block.of(cells) is some(block) {
    @blocking.add(block)
    @draft = []
  } else {
    @draft = cells
  }
}

// Picking a plot of the draft drops it, and those that came after it. Picking one that's away from
// the draft starts a new draft there.
pub fn Sketch.pick(edit self, cell: Cell) {
  spec joins = can_join(old @draft, cell)
  claim if joins { has_added(old self, self, cell) } else { identical(@blocking, old @blocking) }
  claim every at, picked in old @draft {
    if picked == cell { @draft == (old @draft)[..at] }
  }

  claim if not joins and not (old @draft).has(cell) { @draft == [cell] }

  // No pick is ignored, and none costs her work elsewhere.
  claim @draft != old @draft
  claim keeps_untouched_blocks(old self, self, cell)

  if @draft.find(cell) is some(at) {
    @draft.truncate(at)
  } else if can_join(@draft, cell) {
    @extend(cell)
  } else {
    @draft = [cell]
  }
}

pub fn Sketch.drop_draft(edit self) {
  claim @draft.is_empty() and identical(@blocking, old @blocking)

  @draft = []
}

pub fn Sketch.fallow_plots(self) -> Int { grid.cell_count - @blocking.blocks.size * wheat_count }
