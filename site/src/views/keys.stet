// The keys that work from anywhere on the page. Each moves the focus, and focus.stet says how.
import widgets/shortcuts { Command }
import ../reader
import ./focus

type Jump = units | tools | plots

const jumps = [
  Command { id: Jump.units, label: "Go to the unit switch, and back", keys: "u" },
  Command { id: Jump.tools, label: "Go to the drawing tools", keys: "t" },
  Command { id: Jump.plots, label: "Go to the plots", keys: "p" },
]

var listener = shortcuts.Listener()

fn applies(jump: Jump, event: KeyEvent) -> Bool {
  match jump {
    // Holding the key down would send the focus to and fro.
    :units => not event.repeat
    :tools | :plots => reader.can_draw
  }
}

pub fn hear(event: KeyEvent) {
  if event.key == "Tab" and not event.shift { steer_tab() }
  jump = @listener.press(event, jumps.filter(command => applies(command.id, event))) else return
  match jump {
    :units => if focus.is_on_switch() { focus.come_back() } else { focus.go_to_switch() }
    :tools => focus.go_to_tools()
    :plots => focus.go_to_plots()
  }
}

// Tab from the end of the stage leads to the chapter that's on it, and not to the story's first.
fn steer_tab() {
  if focus.is_at_end_of_stage() { focus.enter(reader.chapter) }
}
