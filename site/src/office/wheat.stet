// The four varieties, as the testing office knows them. What they really yield is kept elsewhere.
pub module

pub const wheat_count = 4

pub table Wheat | title: Str | letter: Str {
  amber         | "Amber"    | "A"
  bluejay       | "Bluejay"  | "B"
  cricket       | "Cricket"  | "C"
  damson        | "Damson"   | "D"
}

expect Wheat.all.size == wheat_count
