// How numbers are written on the page.

pub fn bushels(tenths: Int) -> Text { (F64(tenths) / 10.0).to_fixed(1) }

pub fn signed_bushels(tenths: Int) -> Text {
  if tenths < 0 { "−{bushels(-tenths)}" } else { "+{bushels(tenths)}" }
}

// Rounding never makes a share look like all or nothing.
pub fn percent(part: Int, whole: Int) -> Text {
  rounded = (part * 200 + whole) / (whole * 2)
  "{if 0 < part < whole { rounded.clamp(1, 99) } else { rounded }}%"
}

expect [0, 1, 117, 118, 499, 500].map(part => percent(part, 500))
  == ["0%", "1%", "23%", "24%", "99%", "100%"]

expect signed_bushels(-4) == "−0.4" and signed_bushels(71) == "+7.1"
expect bushels(678) == "67.8" and bushels(600) == "60.0"
