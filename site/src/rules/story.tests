import ./blocks
import ./planting { Pattern }
import ./soil { Field }
import ./study { Design, Outcome, Study }
import ./wheat { Wheat }
import ./crop

fn on_first_field(ground: Ground, design: Design) -> Outcome {
  Study { fields: [Field(ground, seed, 0)], edge: usual_edge, draw: first_draw }.outcomes(design)[0]
}

test "the first field makes each chapter's point" {
  expect on_first_field(patchy, :tidy(Pattern(), :quarters)) == :leans_wrong
  expect on_first_field(patchy, :tidy(Pattern(), :sixteenths)) == :leans_right
  expect on_first_field(patchy, :tidy(Pattern(), :cells)) == :leans_right
  expect on_first_field(orchard, :tidy(Pattern(), :cells)) == :wrong
  expect on_first_field(orchard, :shuffled) == :leans_right
  expect on_first_field(patchy, :blocked(blocks.squares)) == :right
  expect on_first_field(wet, :blocked(blocks.squares)) == :leans_wrong
  expect on_first_field(wet, :blocked(blocks.surveyed)) == :right
}

test "however she arranges the wheats, the richest quarter wins and the orchard fools her" {
  wheats = [each(0..4), each(0..4), each(0..4), each(0..4)].map(at => Wheat.all[at])
  pattern = Pattern.of(wheats) else return
  own = crop.harvest(planting.tidy(pattern, :quarters), Field(patchy, seed, 0), usual_edge)
  expect own.leader() == wheats[1]

  farm = Study { fields: study.survey(orchard, seed), edge: usual_edge, draw: first_draw }
  expect farm.outcomes(:tidy(pattern, :cells)).count(outcome => outcome == :wrong) > 250
}
