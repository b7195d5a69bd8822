// What the reader has done so far.
import office/unit { Unit }
import office/verdict { Harvest }
import office/wheat { Wheat }
import ./drawing
import ./rules/blocks
import ./rules/crop { Edge }
import ./rules/opening { Opening }
import ./rules/planting { Cut, Pattern }
import ./rules/soil { Ground }
import ./rules/story { Chapter, Land, Layout, usual_edge }
import ./rules/study { Design, Span, Study, field_count }

pub var own = Opening()
pub var cut = Cut.sixteenths
pub var own_ground = Ground { patches: 6, orchard: 9, streak: 0 }
pub var own_edge: Edge = usual_edge
pub var span: Span = 4
var shuffle_seed = story.shuffle_seed

// Only the views read this, so no trial or score depends on it.
pub var unit = Unit.bushels

// These three say what's on the stage. That's one field, or a report of it and those that follow.
pub var chapter = Chapter.plant
pub var layout = Layout.quarters
pub var first_field = 0

// Which of a report's fields is on the map, counting from its first.
pub var mapped = 0

live patchy_fields = study.survey(story.patchy, story.seed)
live orchard_fields = study.survey(story.orchard, story.seed)
live wet_fields = study.survey(story.wet, story.seed)
live made_up_fields = study.survey(@own_ground, story.seed)

live patchy = Study { fields: @patchy_fields, edge: usual_edge, shuffle_seed: @shuffle_seed }
live orchard = Study { fields: @orchard_fields, edge: usual_edge, shuffle_seed: @shuffle_seed }
live wet = Study { fields: @wet_fields, edge: usual_edge, shuffle_seed: @shuffle_seed }
live made_up = Study { fields: @made_up_fields, edge: @own_edge, shuffle_seed: @shuffle_seed }

pub live own_trial = @patchy.trial(design_of(:quarters), 0)
pub live field_numbers = study_of(@chapter.land).fields_of(@first_field, span_in(@chapter))
pub live mapped_field = @field_numbers[@mapped]
pub live mapped_trial = study_of(@chapter.land).trial(design_of(@layout), @mapped_field)

pub live field_harvests =
  study_of(@chapter.land).harvests(design_of(@layout), @first_field, span_in(@chapter))

// The harvest that the verdict is about. With one field on the stage, it's that field's own.
pub live judged = Harvest.pooled(@field_harvests)

// She can draw on her blocks wherever they're shown, and throughout a chapter that opens on them.
pub live can_draw = @layout == :drawn or @chapter.opening_layout() == :drawn

pub live score_to_match = right_winners(:surveyed)

// How many single fields name the right winner with this layout, on the land where she draws.
pub fn right_winners(wanted: Layout) -> Int {
  study_of(Chapter.redraw.land).outcomes(design_of(wanted)).count(outcome => outcome == :right)
}

pub fn span_in(wanted: Chapter) -> Span {
  if wanted.pools_fields { @span } else { 1 }
}

pub fn study_of(land: Land) -> Study {
  match land {
    :patchy => @patchy
    :orchard => @orchard
    :wet => @wet
    :made_up => @made_up
  }
}

pub fn design_of(wanted: Layout) -> Design {
  match wanted {
    :quarters => :tidy(@own.pattern, :quarters)
    :recut => :tidy(@own.pattern, @cut)
    :tidy => :tidy(@own.pattern, :cells)
    :shuffled => :shuffled
    :squares => :blocked(blocks.squares)
    :surveyed => :blocked(blocks.surveyed)
    :drawn => :blocked(drawing.blocking)
  }
}

pub fn set_unit(to: Unit) { @unit = to }

pub fn arrange(pattern: Pattern) { @own.arrange(pattern) }

// This runs for as long as the combines take to cross the field.
pub action harvest() {
  skip if running

  @own.harvest()
  await sleep(2s)
}

pub fn name_winner(wheat: Wheat) { @own.name_winner(wheat) }

pub fn show(to: Chapter, wanted: Layout, number: Int) {
  if to != @chapter or number != @first_field { @mapped = 0 }
  (@chapter, @layout, @first_field) = (to, wanted, number)
}

// No one orchard fools every pattern, since she may have put the best wheat on its rich spots.
fn opening_field(land: Land) -> Int {
  if land != :orchard { return 0 }
  @orchard.outcomes(design_of(:tidy)).find(:wrong) else panic("most orchards fool any pattern")
}

// Within a chapter the field stays the same, so that two layouts can be seen on one soil.
pub fn show_layout(to: Chapter, wanted: Layout) {
  show(to, wanted, if to == @chapter { @first_field } else { opening_field(to.land) })
}

pub fn show_her_blocks() {
  show_layout(if @can_draw { @chapter } else { :redraw }, :drawn)
}

pub fn turn_to(to: Chapter) {
  if to != @chapter { show_layout(to, to.opening_layout()) }
}

pub fn step_by(step: Int) {
  show(@chapter, @layout, (@first_field + step).floor_mod(field_count))
}

pub fn map_field(at: Int) { @mapped = at }

pub fn recut(to: Cut) {
  @cut = to
  show_layout(:repeat, :recut)
}

// Deals every shuffled layout afresh. The fields stay as they are.
pub fn reshuffle(to: Chapter, wanted: Layout) {
  @shuffle_seed += 1
  show_layout(to, wanted)
}

pub fn set_span(to: Span) {
  if to != @span { (@span, @mapped) = (to, 0) }
  turn_to(:pool)
}

pub fn set_ground(ground: Ground) {
  @own_ground = ground
  turn_to(:workshop)
}

pub fn set_edge(edge: Edge) {
  @own_edge = edge
  turn_to(:workshop)
}
