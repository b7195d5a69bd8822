// What grows when a planting meets a field. This is the only place where the truth becomes a yield.
import ./grid { Cell }
import ./planting { Cut, Planting }
import ./soil { Field }
import ./verdict { Harvest }
import ./wheat { Wheat }

pub const best = Wheat.cricket

// How far the best wheat is ahead of the next, in bushels per acre.
pub type Edge = Int where 1 <= it <= 10

// What a wheat yields on ordinary soil with ordinary luck, in tenths of a bushel per acre.
pub fn true_yield(wheat: Wheat, edge: Edge) -> Int {
  match wheat {
    :amber => 600
    :bluejay => 590
    :cricket => 600 + edge * 10
    :damson => 595
  }
}

pub proof fn best_is_truly_best(wheat: Wheat, edge: Edge) {
  claim wheat == best or true_yield(wheat, edge) < true_yield(best, edge)
}

// One plot's yield, in the parts that nobody at a real harvest can tell apart.
pub data Growth { wheat: Int, soil: Int, luck: Int }

pub fn Growth.harvested(self) -> Int { @wheat + @soil + @luck }

pub fn grow(wheat: Wheat, edge: Edge, field: Field, cut: Cut, plot: Cell) -> Growth {
  cells = cut.cells_of(plot)
  Growth {
    wheat: true_yield(wheat, edge),
    soil: cells.sum(cell => field.soil[cell]) / cells.size,
    luck: cells.sum(cell => field.luck[cell]) / cells.size,
  }
}

pub fn harvest(planting: Planting, field: Field, edge: Edge) -> Harvest {
  replicates = planting.replicates.map(plots => {
    Wheat.all.map(wheat => grow(wheat, edge, field, planting.cut, plots[Int(wheat)]).harvested())
  })

  Harvest { replicates, is_blocked: planting.is_blocked }
}
