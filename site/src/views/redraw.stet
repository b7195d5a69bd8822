// The words and tools of the chapter in which the reader draws her own blocks.
import icons { Icon }
import office/wheat { wheat_count }
import widgets/shortcuts { Command }
import ../drawing
import ../reader
import ../rules/blocks { Blocking }
import ../rules/sketch { Sketch }
import ../rules/story { Chapter, Layout }

fn show_her_blocks() {
  reader.show_layout(if reader.can_draw { reader.chapter } else { :redraw }, :drawn)
}

fn start_from(blocking: Blocking) {
  drawing.start_from(blocking)
  show_her_blocks()
}

fn undo() {
  if not drawing.can_undo { return }
  drawing.undo_step()
  show_her_blocks()
}

type Place = tools | plots

const jumps = [
  Command { id: Place.tools, label: "Go to the drawing tools", keys: "t" },
  Command { id: Place.plots, label: "Go to the plots", keys: "p" },
]

var listener = shortcuts.Listener()

// Moves the focus between the plots and the tools, which are most of the story apart by Tab.
pub fn jump(event: KeyEvent) {
  if not reader.can_draw { return }
  place = @listener.press(event, jumps) else return
  match place {
    :tools => Window.focus("undo")
    :plots => {
      show_her_blocks()
      Window.focus_match(".pad [tabindex='0']", 0)
    }
  }
}

fn right_winners(layout: Layout) -> Int {
  reader.study_of(Chapter.redraw.land)
    .outcomes(reader.design_of(layout))
    .count(outcome => outcome == :right)
}

pub live to_match = right_winners(:surveyed)

pub view Redraw() {
  live shortfall = @to_match - right_winners(:drawn)

  // Scrolling to the tools would turn a later chapter back, so there they float over it while they
  // have the focus. A click is kept from moving the focus, or they'd jump from under it.
  live is_on_call = reader.can_draw and reader.chapter != :redraw

  <p>
    "Drag across four neighboring plots, or tap them, to fence a new block. Keep wet with wet and "
    "dry with dry. Can you match our surveyor?"
  </p>
  <div class="keys muted">
    <div><kbd>"P"</kbd> " goes to the plots, and " <kbd>"T"</kbd> " to these tools."</div>
    <div>
      "Arrows move, " <kbd>"Space"</kbd> " picks, and " <kbd>"Esc"</kbd> " drops the picks."
    </div>
  </div>
  <div
    class="row tools"
    class.on-call={@is_on_call}
    on.mousedown={if @is_on_call { event.prevent_default() }}
  >
    <button class="small" on.click={start_from(blocks.squares)}>"Squares"</button>
    <button class="small" on.click={start_from(blocks.north_south)}>"Columns"</button>
    <button class="small" on.click={start_from(blocks.east_west)}>"Rows"</button>
    <button class="small ghost end" on.click={start_from(Blocking())}>"Clear"</button>
    // A button that's really disabled would lose the focus on the last step back.
    <button
      id="undo"
      class="small ghost icon"
      aria-label="Undo"
      data-tip="Undo"
      aria-disabled={not drawing.can_undo}
      on.click={undo()}
    >
      <Icon name={icons.undo_2}/>
    </button>
  </div>
  <div class="progress muted" role="status">{progress_of(drawing.current, @shortfall)}</div>
}

fn progress_of(current: Sketch, shortfall: Int) -> Text {
  made = current.blocking.blocks.size.with_noun("block", "blocks")
  if not current.draft.is_empty() {
    "{current.draft.size} of {wheat_count} plots picked. Add one that shares a side."
  } else if current.fallow_plots() > 0 {
    "{made}. {current.fallow_plots()} plots lie fallow until they're fenced."
  } else if shortfall > 0 {
    "{made}. You're {shortfall.with_noun("right winner", "right winners")} behind the surveyor."
  } else {
    "You've {if shortfall == 0 { "matched" } else { "beaten" }} our surveyor. Would you like a job?"
  }
}

expect progress_of(Sketch(blocks.squares), -1)
  == "You've beaten our surveyor. Would you like a job?"
