// The units that amounts of grain are written in. Yields are always kept and judged in tenths of a
// bushel per acre, and only converted to be shown.
pub module

// `rate` is a bushel an acre, in these parts of the unit.
pub const rate_parts = 100_000

pub table Unit | title: Str           | symbol: Str | short: Str | per_area: Str | rate: Int {
  bushels      | "Bushels per acre"   | "bu/ac"     | "bu"       | "an acre"     | 100_000
  tonnes       | "Tonnes per hectare" | "t/ha"      | "t"        | "a hectare"   | 6_725
}
