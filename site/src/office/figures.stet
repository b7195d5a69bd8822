// How numbers are written on the page.
pub module

pub fn bushels(tenths: Int) -> Text { written(tenths, 1) }

pub type Places = Int where 1 <= it <= 3

// How many of this decimal place make a tenth.
pub table per_tenth(places: Places) -> Int {
  1    => 1
  2    => 10
  else => 100
}

// An average in bushels, as a whole number of its last decimal place. A float would take 6.35 down
// to 6.3.
pub fn average(tenths: Int, plots: Int, places: Places) -> Int {
  // It's the nearest such number, and a half goes up.
  claim if plots > 0 {
    -plots < 2 * (result * plots - tenths * per_tenth(places)) <= plots
  }

  rounded(tenths * per_tenth(places), plots)
}

pub proof fn averages_keep_their_order(one: Int, other: Int, plots: Int, places: Places) {
  claim if one <= other
      and plots > 0
      and average(one, plots, places) returns less
      and average(other, plots, places) returns more {
    less <= more
  }
}

// Over 40 plots, one tenth more in a total still adds 2.5 to the third place of its average. That's
// more than three roundings can hide.
pub proof fn three_places_part_any_totals(one: Int, other: Int, plots: Int) {
  claim if one < other
      and 1 <= plots <= 40
      and average(one, plots, 3) returns less
      and average(other, plots, 3) returns more {
    less < more
  } by {
    cases plots
  }
}

pub proof fn three_places_show_the_true_side(top: Int, other: Int, noise: Int, plots: Int) {
  claim if 1 <= plots <= 40
      and average(top, plots, 3) returns high
      and average(other, plots, 3) returns low
      and average(noise, plots, 3) returns margin {
    (if top - other > noise { high - low > margin })
      and (if top - other < noise { high - low < margin })
  } by {
    cases plots
  }
}

// Puts the point into a whole number of the last decimal place.
pub fn written(amount: Int, places: Places) -> Text {
  (F64(amount) / F64(per_tenth(places) * 10)).to_fixed(places)
}

fn rounded(top: Int, bottom: Int) -> Int { (top * 2 + bottom).floor_div(bottom * 2) }

pub fn signed_bushels(tenths: Int) -> Text {
  if tenths < 0 { "−{bushels(-tenths)}" } else { "+{bushels(tenths)}" }
}

// Rounding never makes a share look like all or nothing.
pub fn percent(part: Int, whole: Int) -> Text {
  share = rounded(part * 100, whole)
  "{if 0 < part < whole { share.clamp(1, 99) } else { share }}%"
}

expect [0, 1, 117, 118, 499, 500].map(part => percent(part, 500))
  == ["0%", "1%", "23%", "24%", "99%", "100%"]

expect signed_bushels(-4) == "−0.4" and signed_bushels(71) == "+7.1"
expect bushels(678) == "67.8" and bushels(600) == "60.0"
expect average(508, 8, 1) == 64 and average(56, 3, 2) == 187 and average(1, 8, 3) == 13
expect written(187, 2) == "1.87" and written(13, 3) == "0.013"
