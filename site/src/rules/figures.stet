// How numbers are written on the page.

pub fn bushels(tenths: Int) -> Text { (F64(tenths) / 10.0).to_fixed(1) }

// An average in bushels. It's rounded as a whole number, since a float would take 6.35 down to 6.3.
pub fn average(tenths: Int, plots: Int, places: Int = 1) -> Text {
  scale = 10.pow(places)
  (F64(rounded(tenths * scale, plots * 10)) / F64(scale)).to_fixed(places)
}

fn rounded(top: Int, bottom: Int) -> Int { (top * 2 + bottom).floor_div(bottom * 2) }

pub fn signed_bushels(tenths: Int) -> Text {
  if tenths < 0 { "−{bushels(-tenths)}" } else { "+{bushels(tenths)}" }
}

// Rounding never makes a share look like all or nothing.
pub fn percent(part: Int, whole: Int) -> Text {
  share = rounded(part * 100, whole)
  "{if 0 < part < whole { share.clamp(1, 99) } else { share }}%"
}

expect [0, 1, 117, 118, 499, 500].map(part => percent(part, 500))
  == ["0%", "1%", "23%", "24%", "99%", "100%"]

expect signed_bushels(-4) == "−0.4" and signed_bushels(71) == "+7.1"
expect bushels(678) == "67.8" and bushels(600) == "60.0"
expect average(508, 8) == "6.4" and average(56, 3, places: 2) == "1.87"
