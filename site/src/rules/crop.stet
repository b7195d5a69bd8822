// What grows when a planting meets a field. This is the only place where the truth becomes a yield.
import office/verdict { Harvest }
import office/wheat { Wheat, wheat_count }
import ./grid { Cell }
import ./planting { Cut, Planting }
import ./soil { Field }

// This isn't a constant, since package.stet can only limit who calls a function.
pub fn best() -> Wheat { :cricket }

// How far the best wheat is ahead of the next, in bushels per acre.
pub type Edge = Int where 1 <= it <= 10

// What a wheat yields on ordinary soil with ordinary luck, in tenths of a bushel per acre.
pub fn true_yield(wheat: Wheat, edge: Edge) -> Int {
  match wheat {
    :amber => 600
    :bluejay => 590
    :cricket => 600 + edge * 10
    :damson => 595
  }
}

pub proof fn best_is_truly_best(wheat: Wheat, edge: Edge) {
  claim wheat == best() or true_yield(wheat, edge) < true_yield(best(), edge)
}

// One plot's yield, in the parts that nobody at a real harvest can tell apart.
pub data Growth { wheat: Int, soil: Int, luck: Int }

pub fn Growth.harvested(self) -> Int { @wheat + @soil + @luck }

// The average of some amounts over one plot's own cells.
pub spec fn average_over(amounts: [Int], cut: Cut, plot: Cell) -> Int {
  cut.cells_of(plot).sum(cell => amounts.get(cell) else 0) / (cut.width * cut.height)
}

// All that a yield is made of. What grows in the other plots plays no part.
pub spec fn plot_yield(wheat: Wheat, edge: Edge, field: Field, cut: Cut, plot: Cell) -> Int {
  true_yield(wheat, edge)
    + average_over(field.soil, cut, plot)
    + average_over(field.luck, cut, plot)
}

pub fn grow(wheat: Wheat, edge: Edge, field: Field, cut: Cut, plot: Cell) -> Growth {
  claim result.wheat == true_yield(wheat, edge)
  claim result.soil == average_over(field.soil, cut, plot)
  claim result.luck == average_over(field.luck, cut, plot)

  cells = cut.cells_of(plot)
  Growth {
    wheat: true_yield(wheat, edge),
    soil: cells.sum(cell => field.soil[cell]) / cells.size,
    luck: cells.sum(cell => field.luck[cell]) / cells.size,
  }
}

pub fn harvest(planting: Planting, field: Field, edge: Edge) -> Harvest {
  claim result.is_blocked == planting.is_blocked

  // Each plot is weighed once, and is booked to its own wheat and its own block.
  claim result.replicates.size == planting.replicates.size
  claim every yields in result.replicates { yields.size == wheat_count }
  claim every at, plots in planting.replicates {
    every wheat: Wheat {
      result.replicates[at][Int(wheat)]
        == plot_yield(wheat, edge, field, planting.cut, plots[Int(wheat)])
    }
  }

  replicates = planting.replicates.map(plots => {
    Wheat.all.map(wheat => grow(wheat, edge, field, planting.cut, plots[Int(wheat)]).harvested())
  })

  Harvest { replicates, is_blocked: planting.is_blocked }
}

// The verdict's claims all speak of totals, and this says what a total is.
pub proof fn a_total_is_its_own_plots(planting: Planting, field: Field, edge: Edge, wheat: Wheat) {
  claim if harvest(planting, field, edge) returns weighed and weighed.total(wheat) returns total {
    total
      == planting.plots_of(wheat).sum(plot => plot_yield(wheat, edge, field, planting.cut, plot))
  }
}

// However the rest of the field is changed, a plot yields the same.
pub proof fn other_ground_has_no_say(
  wheat: Wheat,
  edge: Edge,
  one: Field,
  other: Field,
  cut: Cut,
  plot: Cell,
) {
  require cut.is_plot(plot)
  require every cell: Cell {
    if cut.covers(plot, cell) {
      one.soil.get(cell) == other.soil.get(cell) and one.luck.get(cell) == other.luck.get(cell)
    }
  }

  claim plot_yield(wheat, edge, one, cut, plot) == plot_yield(wheat, edge, other, cut, plot)
}
