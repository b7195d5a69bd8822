// The blocks that the reader draws, and their history.
import extra/undo
import ./rules/blocks { Blocking }
import ./rules/grid { Cell }
import ./rules/sketch { Sketch }

pub var current = Sketch(blocks.squares)
var history = undo.History<Blocking>.new()

pub live blocking = @current.blocking
pub live can_undo = @history.can_undo() or not @current.draft.is_empty()

// Only a change to the fences is a step to undo.
fn change(make: fn(edit Sketch)) {
  var next = @current
  make(edit next)
  if next.blocking.outline() != @current.blocking.outline() { @history.record(@current.blocking) }
  @current = next
}

pub fn pick(cell: Cell) { change(next => next.pick(cell)) }

pub fn extend(cell: Cell) { change(next => next.extend(cell)) }

pub fn drop_draft() { @current.drop_draft() }

pub fn start_from(start: Blocking) {
  change(next => { next = Sketch(start) })
}

// A block that's half drawn is the first thing to go.
pub fn undo_step() {
  var earlier = copy @current.blocking
  if @current.draft.is_empty() { @history.undo(edit earlier) }
  @current = Sketch(earlier)
}
