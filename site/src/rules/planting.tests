// The field a row at a time, with each cell's letter, or a dot where it's fallow.
fn picture(planting: Planting) -> List<Text> {
  var letters: List<Text> = List.filled(grid.cell_count, ".")
  for wheat in Wheat.all {
    for cell in planting.plots_of(wheat).flat_map(plot => planting.cut.cells_of(plot)) {
      if letters[cell] != "." { panic("cell {cell} is sown twice") }
      letters[cell] = wheat.letter
    }
  }

  List.filled_by(grid.rows, row => letters[row * 8..row * 8 + 8].join(""))
}

test "a tidy planting repeats the pattern at each size" {
  pattern = Pattern.of([:damson, :amber, :bluejay, :cricket]) else panic("it has all four")
  expect picture(tidy(pattern, :quarters)) == ["DDDDAAAA", "DDDDAAAA", "BBBBCCCC", "BBBBCCCC"]
  expect picture(tidy(pattern, :eighths)) == ["DDAADDAA", "DDAADDAA", "BBCCBBCC", "BBCCBBCC"]
  expect picture(tidy(pattern, :sixteenths)) == ["DDAADDAA", "BBCCBBCC", "DDAADDAA", "BBCCBBCC"]
  expect picture(tidy(pattern, :cells)) == ["DADADADA", "BCBCBCBC", "DADADADA", "BCBCBCBC"]
}

expect Pattern.of([:amber, :amber, :cricket, :damson]) is none

test "a shuffled field has eight plots of each wheat" (seed: u32) {
  var rng = random.new(seed)
  letters = picture(shuffled(edit rng)).join("")
  expect letters.bytes.sorted() == "AAAAAAAABBBBBBBBCCCCCCCCDDDDDDDD".bytes
}

test "each block has each wheat once, and the rest is fallow" (seed: u32) {
  var blocking = Blocking(), rng = random.new(seed)
  blocking.add(blocks.east_west.blocks[1])
  blocking.add(blocks.east_west.blocks[4])
  rows = picture(in_blocks(blocking, edit rng))
  expect rows[0].bytes[4..].sorted() == "ABCD".bytes and rows[2].bytes[..4].sorted() == "ABCD".bytes
  expect rows.join("").bytes.count(letter => letter == '.') == 24
}

test "every wheat has a fair chance of every plot" {
  is_blocked = each(false, true)
  var rng = random.new(1), times = List.filled(grid.cell_count * wheat_count, 0)
  for _ in 0..2000 {
    planting = if is_blocked { in_blocks(blocks.squares, edit rng) } else { shuffled(edit rng) }
    for wheat in Wheat.all {
      for plot in planting.plots_of(wheat) { times[plot * wheat_count + Int(wheat)] += 1 }
    }
  }

  // Each count should be 500, with a standard deviation of 19.
  expect times.all(count => 425 <= count <= 575)
}
