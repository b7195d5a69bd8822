// What the office concludes from a harvest. This folder can import neither the soil nor the wheats'
// true yields, so a verdict can't depend on them.
pub module

import ./wheat { Wheat, wheat_count }

// Each replicate has a yield for each wheat, in tenths of a bushel per acre.
pub data Harvest { replicates: List<List<Int>>, is_blocked: Bool }

// Several fields' harvests, to be judged as one trial of all their blocks.
pub fn Harvest.pooled(harvests: [Harvest]) -> Harvest {
  claim result.replicates == harvests.flat_map(harvest => harvest.replicates)
  claim result.is_blocked == every harvest in harvests { harvest.is_blocked }

  Harvest {
    replicates: harvests.flat_map(harvest => harvest.replicates),
    is_blocked: harvests.all(harvest => harvest.is_blocked),
  }
}

// No grain is lost, made up or booked to another wheat.
pub proof fn pooling_keeps_the_grain(harvests: [Harvest], wheat: Wheat) {
  claim if Harvest.pooled(harvests) returns pooled and pooled.total(wheat) returns total {
    total
      == harvests.sum(harvest => harvest.replicates.sum(yields => yields.get(Int(wheat)) else 0))
  } by {
    spec pieces = harvests.map(harvest => harvest.replicates)
    flat_map_same(pieces, piece => piece, harvests, harvest => harvest.replicates)
    sum_by_pieces(
      harvests.flat_map(harvest => harvest.replicates),
      pieces,
      yields => yields.get(Int(wheat)) else 0,
    )
  }
}

pub fn Harvest.repeats(self) -> Int { @replicates.size }

// Every wheat has as many plots, so totals compare just as averages do, and need no rounding.
pub fn Harvest.total(self, wheat: Wheat) -> Int { @replicates.sum(yields => yields[Int(wheat)]) }

// These three are the rules as the office words them. Claims use them, and the code doesn't.
pub spec fn Harvest.is_on_top(self, wheat: Wheat) -> Bool {
  every other: Wheat { other == wheat or @total(other) < @total(wheat) }
}

pub spec fn Harvest.is_clear_winner(self, wheat: Wheat) -> Bool {
  @replicates.size >= 4
    and @noise() is some(noise)
    and every other: Wheat { other == wheat or @total(wheat) - @total(other) > noise }
}

pub spec fn Harvest.is_in_the_running(self, wheat: Wheat) -> Bool {
  @replicates.size >= 4
    and @noise() is some(noise)
    and not any other: Wheat { @total(other) - @total(wheat) > noise }
}

// Turns a total, or a gap between two, into bushels per acre on an average plot.
pub fn Harvest.in_bushels(self, total: Int) -> F64 { F64(total) / F64(@repeats() * 10) }

// The wheat that beat every other by more than `margin`, if any did.
fn Harvest.ahead_by(self, margin: Size) -> Wheat? {
  claim every wheat: Wheat {
    (result == wheat)
      == every other: Wheat { other == wheat or @total(wheat) - @total(other) > margin }
  }

  Wheat.all.first_where(wheat => {
    Wheat.all.all(other => other == wheat or @total(wheat) > @total(other) + margin)
  })
}

// The wheat with the heaviest harvest. There's none after a tie.
pub fn Harvest.leader(self) -> Wheat? {
  claim every wheat: Wheat { (result == wheat) == @is_on_top(wheat) }

  @ahead_by(0)
}

pub fn Harvest.top_total(self) -> Int {
  claim any wheat: Wheat { @total(wheat) == result }
  claim every wheat: Wheat { @total(wheat) <= result }

  Wheat.all.map(wheat => @total(wheat)).sorted()[wheat_count - 1]
}

// The total that came second, which is the one that a winner has to clear.
pub fn Harvest.second_total(self) -> Int {
  // Two wheats reach it, and no more than one passes it. So after a tie it's the top total.
  claim Wheat.all.count(wheat => @total(wheat) >= result) >= 2
  claim Wheat.all.count(wheat => @total(wheat) > result) <= 1

  Wheat.all.map(wheat => @total(wheat)).sorted()[wheat_count - 2]
}

pub proof fn some_wheat_comes_second(harvest: Harvest) {
  claim if harvest.second_total() returns second {
    any wheat: Wheat { harvest.total(wheat) == second }
  }
}

// The verdict. None means that there's no clear winner.
pub fn Harvest.winner(self) -> Wheat? {
  claim every wheat: Wheat { (result == wheat) == @is_clear_winner(wheat) }

  // Growers are never sent to a wheat that another matched, or on the word of a few plots.
  claim if result is some(wheat) {
    @replicates.size >= 4 and every other: Wheat { other == wheat or @total(other) < @total(wheat) }
  }

  @ahead_by(try @noise())
}

// The wheats that are still in the running. Without a noise there are none.
pub fn Harvest.starred(self) -> List<Wheat> {
  claim every wheat: Wheat { result.has(wheat) == @is_in_the_running(wheat) }

  // Growers are never steered from a wheat to one that yielded no more.
  claim every wheat: Wheat {
    every other in result { result.has(wheat) or @total(wheat) < @total(other) }
  }

  noise = @noise() else return []
  Wheat.all.filter(wheat => @top_total() - @total(wheat) <= noise)
}

pub proof fn a_winner_alone_is_starred(harvest: Harvest, wheat: Wheat) {
  claim if harvest.starred() returns stars {
    harvest.is_clear_winner(wheat) == every other: Wheat { stars.has(other) == (other == wheat) }
  }
}

// The chart's band of noise starts at the second total, so it can't disagree with the verdict.
pub proof fn only_a_winner_clears_the_band(harvest: Harvest, wheat: Wheat) {
  claim if harvest.second_total() returns start and harvest.noise() returns some(width) {
    harvest.is_clear_winner(wheat) == (harvest.total(wheat) > start + width)
  }
}

// With fewer plots of each wheat, one wheat's plots too often agree by chance.
const fewest_repeats = 4

// The widest gap between two totals that's put down to chance: the least significant difference,
// at 5%. There's none, and so no winner, until each wheat has enough plots.
pub fn Harvest.noise(self) -> Size? {
  claim (result is none) == (@replicates.size < 4)

  if @repeats() < fewest_repeats { return none }
  freedom = (@repeats() - 1) * (if @is_blocked { wheat_count - 1 } else { wheat_count })
  variance = @unexplained() / F64(freedom)
  noise = student_t[freedom - 1] * (2.0 * variance * F64(@repeats())).sqrt()

  // Totals are whole numbers, so rounding down changes no verdict.
  noise.floor().to_int_clamped(0, 1 << 53)
}

// The sum of the squares of what's left of each yield, once its wheat and any block are allowed
// for.
fn Harvest.unexplained(self) -> F64 {
  averages = Wheat.all.map(wheat => F64(@total(wheat)) / F64(@repeats()))
  overall = averages.sum() / F64(wheat_count)
  var squares = 0.0
  for yields in @replicates {
    block_effect = if @is_blocked { F64(yields.sum()) / F64(wheat_count) - overall } else { 0.0 }
    for at, amount in yields {
      squares += (F64(amount) - averages[at] - block_effect).powi(2)
    }
  }

  squares
}

// The 97.5th percentile of Student's t, for 1 to 156 degrees of freedom. Five full fields have 156,
// or 117 in blocks.
const student_t = [
  12.706, 4.303, 3.182, 2.776, 2.571, 2.447, 2.365, 2.306, 2.262, 2.228, 2.201, 2.179, 2.160, 2.145,
  2.131, 2.120, 2.110, 2.101, 2.093, 2.086, 2.080, 2.074, 2.069, 2.064, 2.060, 2.056, 2.052, 2.048,
  2.045, 2.042, 2.040, 2.037, 2.035, 2.032, 2.030, 2.028, 2.026, 2.024, 2.023, 2.021, 2.020, 2.018,
  2.017, 2.015, 2.014, 2.013, 2.012, 2.011, 2.010, 2.009, 2.008, 2.007, 2.006, 2.005, 2.004, 2.003,
  2.002, 2.002, 2.001, 2.000, 2.000, 1.999, 1.998, 1.998, 1.997, 1.997, 1.996, 1.995, 1.995, 1.994,
  1.994, 1.993, 1.993, 1.993, 1.992, 1.992, 1.991, 1.991, 1.990, 1.990, 1.990, 1.989, 1.989, 1.989,
  1.988, 1.988, 1.988, 1.987, 1.987, 1.987, 1.986, 1.986, 1.986, 1.986, 1.985, 1.985, 1.985, 1.984,
  1.984, 1.984, 1.984, 1.983, 1.983, 1.983, 1.983, 1.983, 1.982, 1.982, 1.982, 1.982, 1.982, 1.981,
  1.981, 1.981, 1.981, 1.981, 1.980, 1.980, 1.980, 1.980, 1.980, 1.980, 1.979, 1.979, 1.979, 1.979,
  1.979, 1.979, 1.979, 1.978, 1.978, 1.978, 1.978, 1.978, 1.978, 1.978, 1.977, 1.977, 1.977, 1.977,
  1.977, 1.977, 1.977, 1.977, 1.976, 1.976, 1.976, 1.976, 1.976, 1.976, 1.976, 1.976, 1.976, 1.975,
  1.975, 1.975,
]
