// The words and tools of the chapter in which the reader draws her own blocks.
import icons { Icon }
import office/wheat { wheat_count }
import ../drawing
import ../reader
import ../rules/blocks { Blocking }
import ../rules/sketch { Sketch }

fn start_from(blocking: Blocking) {
  drawing.start_from(blocking)
  reader.show_her_blocks()
}

fn undo() {
  if not drawing.can_undo { return }
  drawing.undo_step()
  reader.show_her_blocks()
}

pub view Redraw() {
  live shortfall = reader.score_to_match - reader.right_winners(:drawn)

  // Scrolling to the tools would turn a later chapter back, so there they float over it while they
  // have the focus. A click is kept from moving the focus, or they'd jump from under it.
  live is_on_call = reader.can_draw and reader.chapter != :redraw

  <p>
    "Drag across four neighboring plots, or tap them, to fence a new block. Keep wet with wet and "
    "dry with dry. Can you match our surveyor?"
  </p>
  <div class="keys muted">
    <div><kbd>"P"</kbd> " goes to the plots, and " <kbd>"T"</kbd> " to these tools."</div>
    <div>
      "Arrows move, " <kbd>"Space"</kbd> " picks, and " <kbd>"Esc"</kbd> " drops the picks."
    </div>
  </div>
  <div
    class="row tools"
    class.on-call={@is_on_call}
    on.mousedown={if @is_on_call { event.prevent_default() }}
  >
    <button class="small" on.click={start_from(blocks.squares)}>"Squares"</button>
    <button class="small" on.click={start_from(blocks.north_south)}>"Columns"</button>
    <button class="small" on.click={start_from(blocks.east_west)}>"Rows"</button>
    <button class="small ghost end" on.click={start_from(Blocking())}>"Clear"</button>
    // A button that's really disabled would lose the focus on the last step back.
    <button
      id="undo"
      class="small ghost icon"
      aria-label="Undo"
      data-tip="Undo"
      aria-disabled={not drawing.can_undo}
      on.click={undo()}
    >
      <Icon name={icons.undo_2}/>
    </button>
  </div>
  <div class="progress muted" role="status">{progress_of(drawing.current, @shortfall)}</div>
}

fn progress_of(current: Sketch, shortfall: Int) -> Text {
  made = current.blocking.blocks.size.with_noun("block", "blocks")
  if not current.draft.is_empty() {
    "{current.draft.size} of {wheat_count} plots picked. Add one that shares a side."
  } else if current.fallow_plots() > 0 {
    "{made}. {current.fallow_plots()} plots lie fallow until they're fenced."
  } else if shortfall > 0 {
    "{made}. You're {shortfall.with_noun("right winner", "right winners")} behind the surveyor."
  } else {
    "You've {if shortfall == 0 { "matched" } else { "beaten" }} our surveyor. Would you like a job?"
  }
}

expect progress_of(Sketch(blocks.squares), -1)
  == "You've beaten our surveyor. Would you like a job?"
