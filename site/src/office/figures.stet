// How numbers are written on the page.
pub module

import ./unit { Unit, rate_parts }

// A yield, from its tenths of a bushel per acre.
pub fn weight(tenths: Int, unit: Unit) -> Text {
  written(average(tenths, 1, unit, usual_places(unit)), usual_places(unit))
}

// What she gets by subtracting one printed yield from another. Whole bushels have no decimal place.
pub fn printed_gap(high: Int, low: Int, unit: Unit) -> Text {
  places = usual_places(unit)
  gap = written(average(high, 1, unit, places) - average(low, 1, unit, places), places)
  gap.strip_suffix(".0") else gap
}

// A setting that goes by whole bushels per acre, and so needs no decimal place in bushels.
pub fn setting(bushels: Int, unit: Unit) -> Text {
  if unit == :bushels { "{bushels}" } else { weight(bushels * 10, unit) }
}

pub type Places = Int where 1 <= it <= 4

pub table usual_places(unit: Unit) -> Places {
  :bushels => 1
  :tonnes  => 2
}

// These are enough for the closest call.
pub table most_places(unit: Unit) -> Places {
  :bushels => 3
  :tonnes  => 4
}

// How many of this decimal place make a tenth.
pub table per_tenth(places: Places) -> Int {
  1    => 1
  2    => 10
  3    => 100
  else => 1000
}

// The average of a total in tenths of a bushel per acre, as a whole number of its last decimal
// place in this unit. A float would take 6.35 down to 6.3.
pub fn average(tenths: Int, plots: Int, unit: Unit, places: Places) -> Int {
  // It's the nearest such number, and a half goes up.
  claim if plots > 0 and unit == :bushels {
    -plots < 2 * (result * plots - tenths * per_tenth(places)) <= plots
  }

  // So it is in tonnes, where 100,000 bushels an acre are 6,725 tonnes a hectare.
  claim if plots > 0 and unit == :tonnes {
    -100_000 * plots
      < 2 * (100_000 * result * plots - 6_725 * tenths * per_tenth(places))
      <= 100_000 * plots
  }

  rounded(tenths * per_tenth(places) * unit.rate, plots * rate_parts)
}

pub proof fn averages_keep_their_order(
  one: Int,
  other: Int,
  plots: Int,
  unit: Unit,
  places: Places,
) {
  claim if one <= other
      and plots > 0
      and average(one, plots, unit, places) returns less
      and average(other, plots, unit, places) returns more {
    less <= more
  }
}

// Over 40 plots, one tenth more in a total still adds 2.5 to the third place of its average in
// bushels, and 1.68 to the fourth in tonnes. That's more than three roundings can hide.
pub proof fn most_places_part_any_totals(one: Int, other: Int, plots: Int, unit: Unit) {
  claim if one < other
      and 1 <= plots <= 40
      and average(one, plots, unit, most_places(unit)) returns less
      and average(other, plots, unit, most_places(unit)) returns more {
    less < more
  } by {
    cases plots
  }
}

pub proof fn most_places_show_the_true_side(
  top: Int,
  other: Int,
  noise: Int,
  plots: Int,
  unit: Unit,
) {
  claim if 1 <= plots <= 40
      and average(top, plots, unit, most_places(unit)) returns high
      and average(other, plots, unit, most_places(unit)) returns low
      and average(noise, plots, unit, most_places(unit)) returns margin {
    (if top - other > noise { high - low > margin })
      and (if top - other < noise { high - low < margin })
  } by {
    cases plots
  }
}

// Puts the point into a whole number of the last decimal place.
pub fn written(amount: Int, places: Places) -> Text {
  (F64(amount) / F64(per_tenth(places) * 10)).to_fixed(places)
}

fn rounded(top: Int, bottom: Int) -> Int { (top * 2 + bottom).floor_div(bottom * 2) }

pub fn signed_weight(tenths: Int, unit: Unit) -> Text {
  if tenths < 0 { "−{weight(-tenths, unit)}" } else { "+{weight(tenths, unit)}" }
}

// Rounding never makes a share look like all or nothing.
pub fn percent(part: Int, whole: Int) -> Text {
  share = rounded(part * 100, whole)
  "{if 0 < part < whole { share.clamp(1, 99) } else { share }}%"
}

expect [0, 1, 117, 118, 499, 500].map(part => percent(part, 500))
  == ["0%", "1%", "23%", "24%", "99%", "100%"]

expect signed_weight(-4, :bushels) == "−0.4" and signed_weight(71, :bushels) == "+7.1"
expect signed_weight(-1, :tonnes) == "−0.01" and signed_weight(77, :tonnes) == "+0.52"
expect weight(678, :bushels) == "67.8" and weight(600, :bushels) == "60.0"

// These last two are 4.035 and 1.345, so they go up.
expect [0, 678, 600, 200].map(tenths => weight(tenths, :tonnes)) == ["0.00", "4.56", "4.04", "1.35"]

// The gap of 4 bushels is 0.269 tonnes, but its ends are printed as 4.30 and 4.04.
expect printed_gap(640, 600, :tonnes) == "0.26" and printed_gap(640, 600, :bushels) == "4"
expect printed_gap(645, 600, :bushels) == "4.5" and printed_gap(749, 600, :tonnes) == "1.00"

expect average(508, 8, :bushels, 1) == 64
  and average(56, 3, :bushels, 2) == 187
  and average(1, 8, :bushels, 3) == 13

// This is 59.95 bushels, or 4.0316 tonnes. By way of its printed 60.0 it would be 4.04.
expect average(1199, 2, :tonnes, 2) == 403 and average(1199, 2, :tonnes, 4) == 40_316
expect written(187, 2) == "1.87" and written(13, 3) == "0.013" and written(2, 4) == "0.0002"
