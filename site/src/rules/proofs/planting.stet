// The lemmas behind the claims that each layout sows a plot just once.
part of planting

// A plot is known by its square and its place there, and each place has a wheat of its own.
proof fn fills_every_square(pattern: Pattern, cut: Cut, squares: [Cell], replicates: [List<Cell>]) {
  require squares.all_distinct(square => square), replicates.size == squares.size
  require every cell: Cell { squares.has(square_around(cut, cell)) }
  require every i, plots in replicates {
    plots.size == wheat_count and every at, plot in plots {
      cut.is_plot(plot)
        and square_around(cut, plot) == squares[i]
        and Int(pattern.wheats[place_in_square(cut, plot)]) == at
    }
  }

  claim has_no_plot_twice(replicates)
  claim every plot: Cell {
    if cut.is_plot(plot) {
      any plots in replicates { plots.has(plot) }
    }
  } by {
    at = squares.find(square_around(cut, plot)) else 0
    same_plot(pattern, cut, plot, replicates[at][Int(pattern.wheats[place_in_square(cut, plot)])])
  }
}

// A square has only one plot of a wheat.
proof fn same_plot(pattern: Pattern, cut: Cut, a: Cell, b: Cell) {
  require cut.is_plot(a), cut.is_plot(b), square_around(cut, a) == square_around(cut, b)
  require pattern.wheats[place_in_square(cut, a)] == pattern.wheats[place_in_square(cut, b)]
  claim a == b

  prove place_in_square(cut, a) == place_in_square(cut, b)
}

// Hands that are taken off a shuffled deck in turn hold every plot once between them.
proof fn deals_the_whole_deck(deck: [Cell], hands: [List<Cell>]) {
  require is_permutation(deck, grid.cells), hands.size == Cut.cells.repeats
  require every i, hand in hands {
    hand.size == wheat_count and every at, plot in hand { plot == deck[i * wheat_count + at] }
  }

  claim has_no_plot_twice(hands)
  claim every plot: Cell {
    any hand in hands { hand.has(plot) }
  }

  prove every i, a in deck {
    every j, b in deck { a != b or i == j }
  }

  prove every plot: Cell { grid.cells[plot] == plot and deck.has(plot) }
  prove every at, plot in deck { hands[at / wheat_count][at % wheat_count] == plot }
}

// Blocks don't overlap, so nor do the hands that are dealt from them.
proof fn blocks_share_no_plot(blocking: Blocking, hands: [List<Cell>]) {
  require hands.size == blocking.blocks.size
  require every at, block in blocking.blocks { is_permutation(hands[at], block.cells) }
  claim has_no_plot_twice(hands)
}

// If one plot is taken from each block, a block holds just one of them, since blocks don't overlap.
proof fn only_its_own(blocking: Blocking, plots: [Cell], at: Int) {
  require plots.size == blocking.blocks.size, 0 <= at < plots.size
  require every i, block in blocking.blocks { block.cells.has(plots[i]) }
  claim plots.count(plot => blocking.blocks[at].cells.has(plot)) == 1
}
