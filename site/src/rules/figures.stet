// How numbers are written on the page.

pub fn bushels(tenths: Int) -> Text { (F64(tenths) / 10.0).to_fixed(1) }

pub fn signed_bushels(tenths: Int) -> Text {
  if tenths < 0 { "−{bushels(-tenths)}" } else { "+{bushels(tenths)}" }
}

expect signed_bushels(-4) == "−0.4" and signed_bushels(71) == "+7.1"
expect bushels(678) == "67.8" and bushels(600) == "60.0"
