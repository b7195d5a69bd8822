// A study tries layouts on hundreds of fields, and marks each trial against the truth.
import random
import office/verdict { Harvest }
import office/wheat { Wheat }
import ./blocks { Blocking }
import ./crop { Edge }
import ./planting { Cut, Pattern, Planting }
import ./soil { Field, Ground }

pub const field_count = 500

pub type Design = tidy(Pattern, Cut) | shuffled | blocked(Blocking)

pub spec fn Design.allows(self, planted: Planting) -> Bool {
  match self {
    :tidy(pattern, cut) =>
      planted.cut == cut and planted.shares_out_the_field() and planted.follows(pattern)
    :shuffled => planted.cut == :cells and planted.shares_out_the_field()
    :blocked(blocking) => planted.cut == :cells
      and planted.replicates.size == blocking.blocks.size
      and every at, block in blocking.blocks { is_permutation(planted.replicates[at], block.cells) }
  }
}

pub fn Design.sows_anything(self) -> Bool {
  if self is :blocked(blocking) { not blocking.blocks.is_empty() } else { true }
}

// A trial with no clear winner leans right if the best wheat had the heaviest harvest.
pub type Outcome = right | leans_right | leans_wrong | wrong

pub fn outcome_of(harvest: Harvest) -> Outcome {
  spec has_winner = any wheat: Wheat { harvest.is_clear_winner(wheat) }
  claim (result is :right | :wrong) == has_winner
  claim (result is :right | :leans_right) == harvest.is_on_top(crop.best())

  // No layout gets credit for a winner that isn't the best wheat, or blame for one that is.
  claim every wheat: Wheat {
    if harvest.is_clear_winner(wheat) { (result == :right) == (wheat == crop.best()) }
  }

  match harvest.winner() {
    some(winner) => if winner == crop.best() { :right } else { :wrong }
    none => if harvest.leader() == crop.best() { :leans_right } else { :leans_wrong }
  }
}

pub fn survey(ground: Ground, seed: Int) -> List<Field> {
  List.filled_by(field_count, number => Field(ground, seed, number))
}

// The fields are fixed before any design is named.
pub data Study { fields: List<Field>, edge: Edge, shuffle_seed: Int }

pub data Trial { field: Field, planting: Planting, harvest: Harvest }

pub fn Study.trial(self, design: Design, number: Int) -> Trial {
  // Whatever the design, its trial of this number is harvested from the same field.
  claim identical(result.field, @fields[number])
  claim result.harvest == crop.harvest(result.planting, @fields[number], @edge)

  // It's sown as the design says, and judged by blocks only if it was sown in them.
  claim design.allows(result.planting)
  claim result.harvest.is_blocked == (design is :blocked(_))

  // Fields use the streams from zero up, so these can't share one even if the seeds are equal.
  var rng = random.stream(@shuffle_seed, -1 - number)
  planted = match design {
    :tidy(pattern, cut) => planting.tidy(pattern, cut)
    :shuffled => planting.shuffled(edit rng)
    :blocked(blocking) => planting.in_blocks(blocking, edit rng)
  }

  field = @fields[number]
  Trial { field, planting: planted, harvest: crop.harvest(planted, field, @edge) }
}

// How many fields are pooled in each report. A report of one field is just that field's trial.
pub type Span = Int where 1 <= it <= 5

// A report has the field of its own number and those that follow, and the first follows the last.
pub fn Study.fields_of(self, report: Int, span: Span) -> List<Int> {
  require 0 <= report < @fields.size, span <= @fields.size
  claim result.size == span and result[0] == report
  claim every at in 1..span {
    result[at] == (if result[at - 1] == @fields.size - 1 { 0 } else { result[at - 1] + 1 })
  }

  // No report counts a field twice.
  claim every later in 0..span {
    every earlier in 0..later { result[earlier] != result[later] }
  }

  List.filled_by(span, at => (report + at) % @fields.size)
}

// Whatever the design, a report has the same fields, each sown and harvested as it is by itself.
pub fn Study.harvests(self, design: Design, report: Int, span: Span) -> List<Harvest> {
  claim result.size == span
  claim every at, number in @fields_of(report, span) {
    result[at] == @trial(design, number).harvest
  }

  @fields_of(report, span).map(number => @trial(design, number).harvest)
}

pub fn Study.outcomes(self, design: Design, span: Span = 1) -> List<Outcome> {
  // No design skips a report, or gets one twice.
  claim result.size == @fields.size
  claim every report, outcome in result {
    if @harvests(design, report, span) returns sown { outcome == outcome_of(Harvest.pooled(sown)) }
  }

  claim every number, outcome in result {
    if span == 1 { outcome == outcome_of(@trial(design, number).harvest) }
  }

  // Neighboring reports share fields, so each is harvested just once.
  harvests = List.filled_by(@fields.size, number => @trial(design, number).harvest)
  List.filled_by(@fields.size, report => {
    own = @fields_of(report, span).map(number => harvests[number])
    prove if @harvests(design, report, span) returns sown { identical(own, sown) }
    outcome_of(Harvest.pooled(own))
  })
}
