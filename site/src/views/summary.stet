// A report's table, with a column for each of its fields and one for them all. The office writes
// each figure, and is handed only the column's harvest and the unit.
import fields
import extra/data_table
import office/badge { WheatName }
import office/findings { AverageCell, NoiseCell, TableKey }
import office/wheat { Wheat }
import ../reader

// The line that has no wheat is for the noise.
data Line { wheat: Wheat? }

Line is fields.Fields

const lines: List<Line> = Wheat.all.map(wheat => Line { wheat }) + [Line { wheat: none }]

pub view Summary() {
  live harvests = reader.field_harvests + [reader.judged]
  live titles = ["Wheat"] + reader.field_numbers.map(number => "Field {number + 1}") + ["All"]

  // Columns are named by position, so a heading keeps the focus from one report to the next.
  live columns =
    List.filled_by(@titles.size, at => data_table.column("{at}", @titles[at], has_data: false))
  live table = data_table.table(lines, line => line.wheat?.name else "noise", @columns)

  <data_table.Table table={@table} label="Average yields" cards={false} class="summary">
    view header(index, column) { <Heading at={index - 1} title={column.label}/> }
    view row(_, row) {
      <tr>
        <th scope="row">
          if row.record.wheat is some(wheat) { <WheatName wheat={wheat}/> } else { "Noise" }
        </th>
        for at, harvest in @harvests key at {
          <td class.mapped={at == reader.mapped}>
            if row.record.wheat is some(wheat) {
              <AverageCell harvest={harvest} wheat={wheat} unit={reader.unit}/>
            } else {
              <NoiseCell harvest={harvest} unit={reader.unit}/>
            }
          </td>
        }
      </tr>
    }
  </data_table.Table>
  <TableKey pooled={reader.judged}/>
}

// `at` counts from the report's first field. The headings at either end have no field to map.
view Heading(at: Int, title: Str) {
  <th scope="col" class.mapped={at == reader.mapped}>
    if 0 <= at < reader.field_numbers.size {
      <button class="plain" aria-pressed={at == reader.mapped} on.click={reader.map_field(at)}>
        {title}
      </button>
    } else {
      {title}
    }
  </th>
}
