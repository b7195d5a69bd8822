// A layer over the field, on which blocks are drawn by dragging, by tapping or with the keys.
import ../drawing
import ../rules/grid { Cell, cell_at, column_of, row_of }

// The pointer that's drawing, and where it last was. Positions are in cells.
data Stroke { pointer: Int, x: F64, y: F64 }

fn Stroke.new(event: PointerEvent) -> Stroke {
  Stroke {
    pointer: event.id,
    x: event.x / event.width * F64(grid.columns),
    y: event.y / event.height * F64(grid.rows),
  }
}

fn cell_under(x: F64, y: F64) -> Cell? { cell_at(try x.floor().to_int(), try y.floor().to_int()) }

// A quick drag reports few points, so this fills in the cells between two of them.
fn cells_crossed(from: Stroke, to: Stroke) -> List<Cell> {
  shares = List.filled_by(32, step => F64(step + 1) / 32.0)
  shares.filter_map(share => {
    cell_under(from.x + (to.x - from.x) * share, from.y + (to.y - from.y) * share)
  })
}

table direction_of(key: Str) -> (Int, Int)? {
  "ArrowLeft"  => (-1, 0)
  "ArrowRight" => (1, 0)
  "ArrowUp"    => (0, -1)
  "ArrowDown"  => (0, 1)
  else         => none
}

fn label_of(cell: Cell) -> Text {
  place = drawing.current.blocking.block_at(cell).map(at => "block {at + 1}") else "fallow"
  "Row {row_of(cell) + 1}, column {column_of(cell) + 1}, {place}"
}

pub view DrawingPad() {
  var stroke: Stroke? = none
  var cursor: Cell = 0

  // A press on a plot of the draft drops that plot, unless it turns into a drag that carries on.
  var to_drop: Cell? = none

  fn press(event: PointerEvent) {
    if event.button != 0 or (@stroke is some(held) and held.pointer != event.id) { return }
    start = Stroke(event)
    cell = cell_under(start.x, start.y) else return
    @to_drop = if drawing.current.draft.has(cell) { cell } else { none }
    if @to_drop is none { drawing.pick(cell) }
    @stroke = start
  }

  // A stroke adds nothing once its block is finished, so that it can't spill into another.
  fn drag(event: PointerEvent) {
    from = @stroke else return
    if from.pointer != event.id { return }
    for cell in cells_crossed(from, Stroke(event)) {
      if cell != @to_drop { @to_drop = none }
      if not drawing.current.draft.is_empty() { drawing.extend(cell) }
    }

    @stroke = Stroke(event)
  }

  fn release(event: PointerEvent, is_canceled: Bool = false) {
    if @stroke?.pointer != event.id { return }
    if not is_canceled and @to_drop is some(cell) { drawing.pick(cell) }
    @stroke = none
  }

  fn move_cursor(event: KeyEvent) {
    (east, south) = direction_of(event.key) else return
    event.prevent_default()
    next = cell_at(column_of(@cursor) + east, row_of(@cursor) + south) else return
    Window.focus("cell-{next}")
  }

  <div
    class="pad"
    role="group"
    aria-label="Plots to draw blocks on"
    on.pointerdown={press(event)}
    on.pointermove={drag(event)}
    on.pointerup={release(event)}
    on.pointercancel={release(event, is_canceled: true)}
    on.keydown={if event.key == "Escape" { drawing.drop_draft() } else { move_cursor(event) }}
  >
    for cell in grid.cells {
      // A click with no count comes from a key or a screen reader, which `press` doesn't hear.
      <button
        id="cell-{cell}"
        class="plain"
        aria-label={label_of(cell)}
        aria-pressed={drawing.current.draft.has(cell)}
        tabindex={if cell == @cursor { 0 } else { -1 }}
        on.focus={@cursor = cell}
        on.click={if event.click_count == 0 { drawing.pick(cell) }}
      >
        if drawing.current.blocking.block_at(cell) is none { <span class="outline"></span> }
      </button>
    }
  </div>
}
