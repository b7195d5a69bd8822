// How numbers are written on the page.

pub fn bushels(tenths: Int) -> Text { (F64(tenths) / 10.0).to_fixed(1) }

expect bushels(678) == "67.8" and bushels(600) == "60.0"
