// The settings that the story is told with.
import office/wheat { wheat_count }
import ./planting { Cut }
import ./soil { Ground }
import ./study { Outcome }

// These were chosen so that the first field makes each chapter's point. The other 499 fields played
// no part in the choice.
pub const seed = 14595
pub const shuffle_seed = 7

pub const usual_edge = 4
pub const patchy = Ground { patches: 11 }
pub const orchard = Ground { patches: 4, orchard: 12 }
pub const wet = Ground { patches: 4, streak: 13 }

pub type Land = patchy | orchard | wet | made_up

// A layout is a place on a scoreboard. The reader's choices decide just which design it stands for.
pub type Layout = quarters | recut | tidy | shuffled | squares | surveyed | drawn

pub fn Layout.title(self, cut: Cut) -> Text {
  match self {
    :quarters => "Four big plots"
    :recut => "{cut.repeats * wheat_count} plots in a pattern"
    :tidy => "32 plots in a pattern"
    :shuffled => "32 plots, shuffled"
    :squares => "Square blocks"
    :surveyed => "Our surveyor's blocks"
    :drawn => "Your blocks"
  }
}

// A chapter has one land, so all of its layouts compete on the same fields. One with no verdict
// goes by face value. One that pools fields judges reports, where the others judge single fields.
pub table Chapter | title: Str                 | land: Land | has_verdict: Bool | pools_fields: Bool {
  plant           | "Your own trial"           | :patchy    | false             | false
  again           | "Was that just bad luck?"  | :patchy    | false             | false
  repeat          | "Plant it more than once"  | :patchy    | false             | false
  noise           | "Know when you can't tell" | :patchy    | true              | false
  orchard         | "The trouble with tidy"    | :orchard   | true              | false
  shuffle         | "Draw it out of a hat"     | :orchard   | true              | false
  block           | "Compare neighbors"        | :patchy    | true              | false
  streak          | "Then comes a wet streak"  | :wet       | true              | false
  redraw          | "Redraw the blocks"        | :wet       | true              | false
  pool            | "One field is not enough"  | :wet       | true              | true
  workshop        | "Now you be the ground"    | :made_up   | true              | false
}

// The layouts that a chapter compares. It opens on the first, and the others are its rivals.
pub fn Chapter.layouts(self) -> List<Layout> {
  match self {
    :plant | :again => [:quarters]
    :repeat => [:recut, :quarters]
    :noise | :orchard => [:tidy]
    :shuffle => [:shuffled, :tidy]
    :block | :streak => [:squares, :shuffled]
    :redraw | :pool => [:drawn, :surveyed]
    :workshop => [:tidy, :squares, :drawn, :shuffled]
  }
}

pub fn Chapter.opening_layout(self) -> Layout {
  @layouts().first() else panic("a chapter has a layout")
}

// The outcome whose share is a chapter's headline figure.
pub fn Chapter.spotlight(self) -> Outcome {
  if @land is :orchard | :made_up { :wrong } else { :right }
}
