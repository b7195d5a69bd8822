// What really happened in the reader's own trial.
import fields
import extra/data_table
import office/badge { WheatName }
import office/figures { printed_gap, signed_weight, weight }
import office/wheat { Wheat }
import ../reader
import ../rules/crop
import ../rules/story
import ../rules/study { Trial }

data Account { wheat: Wheat, worth: Int, soil: Int, luck: Int, harvested: Int }

Account is fields.Fields

fn account_of(trial: Trial, wheat: Wheat) -> Account {
  plot = trial.planting.plots_of(wheat)[0]
  growth = crop.grow(wheat, story.usual_edge, trial.field, trial.planting.cut, plot)
  Account {
    wheat,
    worth: growth.wheat,
    soil: growth.soil,
    luck: growth.luck,
    harvested: growth.harvested(),
  }
}

table headline(is_pick_best: Bool, had_best_soil: Bool) -> Str {
  true  | true  => "Right, but you were lucky"
  true  | false => "Right, against the evidence"
  false | true  => "The field picked that one"
  false | false => "A bold guess, but no"
}

pub view Reveal(pick: Wheat) {
  live accounts = Wheat.all.map(wheat => account_of(reader.own_trial, wheat))

  favored = @accounts.max_by(account => account.soil) else return
  [_, _, second, best] = @accounts.map(account => account.worth).sorted() else return

  <h2>{headline(pick == crop.best(), pick == favored.wheat)}</h2>
  <p class="reckoning">
    "You named {pick.title}. The best wheat is " <b>{crop.best().title}</b>
    ", by {printed_gap(best, second, reader.unit)} {reader.unit.name} {reader.unit.per_area}. "
    "But look under the stubble: {favored.wheat.title} had the richest ground, which was worth "
    "{weight(favored.soil, reader.unit)} {reader.unit.name} to whatever you put there."
  </p>
  <Accounts accounts={@accounts}/>
  <div class="rounding muted">
    if reader.unit == :tonnes { "Rounding can leave a row's sum 0.01 out." }
  </div>
  <p>"A real trial only ever sees the last column. Scroll on to see what we do about that."</p>
}

view Accounts(accounts: List<Account>) {
  live columns = [
    data_table.column("wheat", "Wheat", sortable: false),
    data_table.column("worth", "True", sortable: false, numeric: true),
    data_table.column("soil", "Soil", sortable: false, numeric: true),
    data_table.column("luck", "Luck", sortable: false, numeric: true),
    data_table.column("harvested", "Harvest", sortable: false, numeric: true),
  ]

  live table = data_table.table(accounts, account => account.wheat.name, @columns)

  <data_table.Table
    table={@table}
    label="Where each yield came from"
    cards={false}
    class="accounts"
  >
    view cell(account, field) {
      match field {
        "wheat" => <WheatName wheat={account.wheat}/>
        "worth" => "{weight(account.worth, reader.unit)}"
        "soil" => "{signed_weight(account.soil, reader.unit)}"
        "luck" => "{signed_weight(account.luck, reader.unit)}"
        else => <b>{weight(account.harvested, reader.unit)}</b>
      }
    }
  </data_table.Table>
}
