// The blocks that the reader draws, and their history.
import storage
import extra/undo
import ./rules/blocks { Blocking }
import ./rules/grid { Cell }
import ./rules/sketch { Sketch }

// Each block's plots are saved in the order that they were picked, which `Block.of` relies on.
live saved = storage.slot("blocks", List<List<Cell>>(), on.outside_change: follow_other_tab())

pub var current = restored()
var history = undo.History<Blocking>.new()

pub live blocking = @current.blocking
pub live can_undo = @history.can_undo() or not @current.draft.is_empty()

// She starts from the squares unless proper blocks were saved.
fn restored() -> Sketch {
  groups = @saved.found else return Sketch(blocks.squares)
  Sketch(Blocking.of(groups) else blocks.squares)
}

// The history goes, since Undo would otherwise erase what she drew in the other tab.
fn follow_other_tab() {
  @current = restored()
  @history.clear()
}

fn keep(take next: Sketch) {
  if next.blocking != @current.blocking {
    @saved.set(next.blocking.blocks.map(block => block.cells))
  }

  @current = next
}

// Only a change to the fences is a step to undo.
fn change(make: fn(edit Sketch)) {
  var next = @current
  make(edit next)
  if next.blocking.outline() != @current.blocking.outline() { @history.record(@current.blocking) }
  keep(next)
}

pub fn pick(cell: Cell) { change(next => next.pick(cell)) }

pub fn extend(cell: Cell) { change(next => next.extend(cell)) }

pub fn drop_draft() { @current.drop_draft() }

pub fn start_from(start: Blocking) {
  change(next => { next = Sketch(start) })
}

// A block that's half drawn is the first thing to go.
pub fn undo_step() {
  var earlier = copy @current.blocking
  if @current.draft.is_empty() { @history.undo(edit earlier) }
  keep(Sketch(earlier))
}
