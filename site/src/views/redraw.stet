// The words and tools of the chapter in which the reader draws her own blocks.
import icons { Icon }
import ../drawing
import ../reader
import ../rules/blocks { Blocking }
import ../rules/sketch { Sketch }
import ../rules/story { Chapter, Layout }
import ../rules/wheat { wheat_count }

fn start_from(blocking: Blocking) {
  drawing.start_from(blocking)
  reader.show_layout(:redraw, :drawn)
}

fn undo() {
  drawing.undo_step()
  reader.show_layout(:redraw, :drawn)
}

fn right_winners(layout: Layout) -> Int {
  reader.study_of(Chapter.redraw.land)
    .outcomes(reader.design_of(layout))
    .count(outcome => outcome == :right)
}

pub view Redraw() {
  live shortfall = right_winners(:surveyed) - right_winners(:drawn)

  <p>
    "Drag across four neighboring plots, or tap them, to fence a new block. Keep wet with wet and "
    "dry with dry. Can you match our surveyor?"
  </p>
  <div class="row tools">
    <button class="small" on.click={start_from(blocks.squares)}>"Squares"</button>
    <button class="small" on.click={start_from(blocks.north_south)}>"Columns"</button>
    <button class="small" on.click={start_from(blocks.east_west)}>"Rows"</button>
    <button class="small ghost end" on.click={start_from(Blocking())}>"Clear"</button>
    <button
      class="small ghost icon"
      aria-label="Undo"
      data-tip="Undo"
      disabled={not drawing.can_undo}
      on.click={undo()}
    >
      <Icon name={icons.undo_2}/>
    </button>
  </div>
  <div class="progress muted" role="status">{progress_of(drawing.current, @shortfall)}</div>
}

fn progress_of(current: Sketch, shortfall: Int) -> Text {
  made = current.blocking.blocks.size.with_noun("block", "blocks")
  if not current.draft.is_empty() {
    "{current.draft.size} of {wheat_count} plots picked. Add one that shares a side."
  } else if current.fallow_plots() > 0 {
    "{made}. {current.fallow_plots()} plots lie fallow until they're fenced."
  } else if shortfall > 0 {
    "{made}. You're {shortfall.with_noun("right winner", "right winners")} behind the surveyor."
  } else {
    "You've {if shortfall == 0 { "matched" } else { "beaten" }} our surveyor. Would you like a job?"
  }
}

expect progress_of(Sketch(blocks.squares), -1)
  == "You've beaten our surveyor. Would you like a job?"
