import math { pi }

// Cricket leads in each of four blocks, whose soils differ by far more than its lead.
const uneven: List<List<Int>> = [
  [600, 580, 660, 590],
  [500, 470, 545, 510],
  [700, 690, 750, 680],
  [640, 610, 700, 650],
]

// The noise in these two tests comes from a textbook analysis of variance, done separately.
test "without blocks, uneven ground is noise that hides a lead" {
  harvest = Harvest { replicates: uneven, is_blocked: false }
  expect harvest.total(:cricket) == 2655 and harvest.second_total() == 2440
  expect harvest.noise() == 521
  expect harvest.leader() == Wheat.cricket and harvest.winner() is none
}

test "blocks take uneven ground out of the noise" {
  harvest = Harvest { replicates: uneven, is_blocked: true }
  expect harvest.noise() == 69
  expect harvest.winner() == Wheat.cricket
}

test "a lead has to be more than the noise" {
  // The variance is about 33, so the noise is 2.179 times the root of 264, or 35.4.
  rows: List<List<Int>> = [[609, 600, 500, 400], [619, 610, 510, 410], [609, 600, 500, 400]]
  level = Harvest { replicates: rows + [[618, 610, 510, 410]], is_blocked: false }
  expect level.noise() == 35 and level.total(:amber) - level.second_total() == 35
  expect level.winner() is none and level.starred() == [:amber, :bluejay]

  ahead = Harvest { replicates: rows + [[619, 610, 510, 410]], is_blocked: false }
  expect ahead.noise() == 35 and ahead.winner() == Wheat.amber and ahead.starred() == [:amber]
}

test "it takes four plots each to win, however far ahead a wheat is" {
  repeats = each(1..=8)
  replicates: List<List<Int>> = List.filled_by(repeats, row => [900 + row, 100, 100, 100])
  harvest = Harvest { replicates, is_blocked: each(false, true) }
  expect harvest.leader() == Wheat.amber
  expect harvest.winner() == (if repeats < 4 { none } else { Wheat.amber })
  expect harvest.starred().is_empty() == (repeats < 4)
}

test "a tie or an empty field has no leader" {
  tie = Harvest { replicates: List.filled(4, [7, 7, 1, 1]), is_blocked: false }
  expect tie.noise() == 0 and tie.leader() is none and tie.winner() is none
  expect tie.second_total() == 28

  empty = Harvest { replicates: [], is_blocked: true }
  expect empty.leader() is none and empty.winner() is none
}

test "enriching a whole block changes neither the noise nor the verdict" (bonus: u8) {
  var replicates = copy uneven
  for edit amount in replicates[each(0..4)] { amount += bonus }
  harvest = Harvest { replicates, is_blocked: true }
  expect harvest.noise() == 69 and harvest.winner() == Wheat.cricket
}

// The chance that Student's t falls between -t and t, by the closed forms for whole degrees of
// freedom (Abramowitz and Stegun, 26.7.3 and 26.7.4).
fn chance_within(t: F64, freedom: Int) -> F64 {
  angle = (t / F64(freedom).sqrt()).atan()
  var series = 0.0, weight = 1.0
  for power in freedom % 2..freedom - 1 by 2 {
    series += weight * angle.sin() * angle.cos().powi(power)
    weight *= F64(power + 1) / F64(power + 2)
  }

  if freedom % 2 == 0 { series } else { (angle + series) * 2.0 / pi }
}

// The t that chance passes one time in twenty. It's found by halving, and never read from a table.
fn critical_t(freedom: Int) -> F64 {
  var low = 0.0, high = 20.0
  for _ in 0..40 {
    middle = (low + high) / 2.0
    if chance_within(middle, freedom) < 0.95 { low = middle } else { high = middle }
  }

  low.round_to(3)
}

test "each entry of the table is Student's t, to three places" {
  freedom = each(1..=156)
  expect student_t[freedom - 1] == critical_t(freedom)
}

// The textbook's route to the noise, by sums of squares and not by residuals.
fn textbook_noise(rows: [List<Int>], is_blocked: Bool) -> F64 {
  (repeats, plots) = (rows.size, rows.size * 4)
  correction = rows.sum(row => row.sum()).pow(2)
  all = plots * rows.sum(row => row.sum(amount => amount * amount)) - correction
  wheats = 4 * [0, 1, 2, 3].sum(at => rows.sum(row => row[at]).pow(2)) - correction
  blocks = if is_blocked { repeats * rows.sum(row => row.sum().pow(2)) - correction } else { 0 }
  freedom = plots - 4 - (if is_blocked { repeats - 1 } else { 0 })
  mean_square = F64(all - wheats - blocks) / F64(plots * freedom)
  F64(repeats) * critical_t(freedom) * (2.0 * mean_square / F64(repeats)).sqrt()
}

test "the noise agrees with the textbook" (yields: [u8; 32], is_blocked: Bool) {
  repeats = each(4..=8)
  replicates =
    List.filled_by(repeats, row => yields[row * 4..row * 4 + 4].map(amount => Int(amount)))
  noise = Harvest { replicates, is_blocked }.noise() else panic("there are four plots each")
  expect -0.000001 < textbook_noise(replicates, is_blocked) - F64(noise) < 1.000001
}

test "pooled fields get the textbook's noise for all of their blocks" (yields: [u8; 160]) {
  set_time_limit(120s)
  (fields, blocks) = (each(2..=5), each(2, 5, 8))
  rows = yields[..fields * blocks * 4].chunks(4).map(row => row.map(amount => Int(amount)))
  harvests = rows.chunks(blocks).map(replicates => Harvest { replicates, is_blocked: true })
  noise = Harvest.pooled(harvests).noise() else panic("there are four blocks in all")
  expect -0.000001 < textbook_noise(rows, true) - F64(noise) < 1.000001
}

test "two fields of two blocks can name a winner, though neither can alone" {
  halves = uneven.chunks(2).map(replicates => Harvest { replicates, is_blocked: true })
  expect halves.all(half => half.winner() is none)
  expect Harvest.pooled(halves).noise() == 69 and Harvest.pooled(halves).winner() == Wheat.cricket
}
