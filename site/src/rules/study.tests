const patchy = Ground { patches: 11 }

fn study_of(ground: Ground) -> Study {
  Study { fields: survey(ground, 1), edge: 4, shuffle_seed: 1 }
}

fn Study.times(self, design: Design, outcome: Outcome) -> Int {
  @outcomes(design).count(other => other == outcome)
}

fn four_plots(yields: List<Int>, spread: Int) -> Harvest {
  richer = yields.map(amount => amount + spread)
  Harvest { replicates: [yields, richer, yields, richer], is_blocked: false }
}

test "a trial is marked by its verdict, and failing that by its leader" {
  expect outcome_of(four_plots([600, 600, 650, 600], 2)) == :right
  expect outcome_of(four_plots([600, 600, 650, 600], 90)) == :leans_right
  expect outcome_of(four_plots([650, 600, 600, 600], 90)) == :leans_wrong
  expect outcome_of(four_plots([650, 600, 650, 600], 2)) == :leans_wrong
  expect outcome_of(four_plots([650, 600, 600, 600], 2)) == :wrong
}

test "layouts that fill the same field bring in the same grain altogether" {
  study = study_of(Ground { patches: 8, orchard: 5, streak: 9 })
  designs: List<Design> = [:tidy(Pattern(), :cells), :shuffled, :blocked(blocks.surveyed)]
  for number in 0..field_count {
    totals = designs.map(
      design => study.trial(design, number).harvest.replicates.sum(yields => yields.sum())
    )
    expect totals.min() == totals.max()
  }
}

test "each doubling of the plots puts the best wheat on top more often" {
  study = study_of(patchy)
  misses = Cut.all.map(cut => study.times(:tidy(Pattern(), cut), :leans_wrong))
  expect misses[0] > misses[1] > misses[2] > misses[3]
}

test "an orchard fools a tidy pattern, but not a shuffled one" {
  study = study_of(Ground { patches: 4, orchard: 12 })
  expect study.times(:tidy(Pattern(), :cells), :wrong) > 250
  expect study.times(:shuffled, :wrong) < 5
}

test "blocks help on patches, and on a streak only if they follow it" {
  dry = study_of(patchy)
  expect dry.times(:blocked(blocks.squares), :right) > 2 * dry.times(:shuffled, :right)

  wet = study_of(Ground { patches: 4, streak: 13 })
  expect wet.times(:blocked(blocks.north_south), :right) < wet.times(:shuffled, :right)
  expect wet.times(:blocked(blocks.surveyed), :right) > 3 * wet.times(:shuffled, :right)
}

test "with fewer than four blocks, no trial names a winner" {
  var blocking = Blocking()
  for block in blocks.squares.blocks[..each(0..4)] { blocking.add(block) }

  outcomes = study_of(patchy).outcomes(:blocked(blocking))
  expect not outcomes.has(:right) and not outcomes.has(:wrong)
}

// Blocks that were all dealt alike would be a tidy pattern again, though each was fair by itself.
test "each block of each trial is shuffled by itself" {
  study = study_of(patchy)
  places = List.filled_by(field_count, number => {
    plots = study.trial(:blocked(blocks.east_west), number).planting.plots_of(crop.best())
    plots.map(plot => plot % 4)
  })

  // Two blocks should agree in 125 trials, with a standard deviation of 10.
  for later in 1..8 {
    for earlier in 0..later {
      expect 85 <= places.count(trial => trial[earlier] == trial[later]) <= 165
    }
  }
}

test "each trial of a shuffled field gets a deal of its own" {
  study = study_of(patchy)
  deals = List.filled_by(field_count, number => study.trial(:shuffled, number).planting.replicates)
  expect Set.of(deals).size == field_count
}

// This is what the noise is for, and it takes nothing from how the noise is worked out.
test "among equal wheats that are shuffled, the ground picks a winner in under 5% of trials" {
  study = study_of(Ground { patches: each(0, 15), orchard: each(0, 15), streak: each(0, 15) })
  designs: List<Design> = [
    :shuffled,
    :blocked(blocks.squares),
    :blocked(blocks.north_south),
    :blocked(blocks.surveyed),
  ]
  for design in designs {
    var winners = 0
    for number in 0..field_count {
      var level = study.trial(design, number).harvest
      for edit yields in level.replicates {
        for wheat in Wheat.all { yields[Int(wheat)] -= crop.true_yield(wheat, study.edge) }
      }

      if level.winner() is not none { winners += 1 }
    }

    expect winners < 25
  }
}

test "a report has its own field and those that follow, going round after the last" {
  study = study_of(patchy)
  expect study.fields_of(6, 3) == [6, 7, 8] and study.fields_of(499, 1) == [499]
  expect study.fields_of(498, 4) == [498, 499, 0, 1]
}
