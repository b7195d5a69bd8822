import office/wheat { Wheat }
import ./blocks { Blocking }
import ./planting { Pattern }
import ./soil { Field }
import ./study { Design, Outcome, Study }
import ./crop

fn on_first_field(ground: Ground, design: Design) -> Outcome {
  Study { fields: [Field(ground, seed, 0)], edge: usual_edge, shuffle_seed }.outcomes(design)[0]
}

test "the first field makes each chapter's point" {
  expect on_first_field(patchy, :tidy(Pattern(), :quarters)) == :leans_wrong
  expect on_first_field(patchy, :tidy(Pattern(), :sixteenths)) == :leans_right
  expect on_first_field(patchy, :tidy(Pattern(), :cells)) == :leans_right
  expect on_first_field(orchard, :tidy(Pattern(), :cells)) == :wrong
  expect on_first_field(orchard, :shuffled) == :leans_right
  expect on_first_field(patchy, :blocked(blocks.squares)) == :right
  expect on_first_field(wet, :blocked(blocks.squares)) == :leans_wrong
  expect on_first_field(wet, :blocked(blocks.surveyed)) == :right
}

test "however she arranges the wheats, the richest quarter wins and the orchard fools her" {
  wheats = [each(0..4), each(0..4), each(0..4), each(0..4)].map(at => Wheat.all[at])
  pattern = Pattern.of(wheats) else return
  own = crop.harvest(planting.tidy(pattern, :quarters), Field(patchy, seed, 0), usual_edge)
  expect own.leader() == wheats[1]

  farm = Study { fields: study.survey(orchard, seed), edge: usual_edge, shuffle_seed }
  expect farm.outcomes(:tidy(pattern, :cells)).count(outcome => outcome == :wrong) > 250
}

fn wrong_winners(ground: Ground, blocking: Blocking) -> Int {
  farm = Study { fields: study.survey(ground, seed), edge: 1, shuffle_seed }
  farm.outcomes(:blocked(blocking)).count(outcome => outcome == :wrong)
}

test "at the ends of her dials, a field full of blocks very seldom names the wrong wheat" {
  ground = Ground { patches: each(0, 15), orchard: each(0, 15), streak: each(0, 15) }
  blocking = each(blocks.squares, blocks.north_south, blocks.east_west, blocks.surveyed)
  expect wrong_winners(ground, blocking) <= 15
}

// With two squares, one wheat gets both rich spots a quarter of the time, and its plots then agree.
test "the strongest orchard gets no wrong winner from two blocks or three, and few from four" {
  (made, wrong) = each((2, 0), (3, 0), (4, 19))
  squares = Blocking.of(blocks.squares.blocks[..made].map(block => block.cells))
    else panic("they're squares")
  expect wrong_winners(Ground { patches: 0, orchard: 15 }, squares) == wrong
}

test "on the wet farm, more fields in a report find more right winners" {
  set_time_limit(120s)
  (span, squares, surveyed) = each(
    (1, [79, 383, 38, 0], [252, 243, 5, 0]),
    (2, [228, 267, 5, 0], [441, 59, 0, 0]),
    (3, [341, 158, 1, 0], [494, 6, 0, 0]),
    (4, [420, 80, 0, 0], [500, 0, 0, 0]),
    (5, [476, 24, 0, 0], [500, 0, 0, 0]),
  )

  farm = Study { fields: study.survey(wet, seed), edge: usual_edge, shuffle_seed }
  for (blocking, counts) in [(blocks.squares, squares), (blocks.surveyed, surveyed)] {
    outcomes = farm.outcomes(:blocked(blocking), span: span)
    expect Outcome.all.map(kind => outcomes.count(outcome => outcome == kind)) == counts
  }
}
