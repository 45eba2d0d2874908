// A swing as a table, with a row for each district and a column for each kind of ballot.
import fields
import extra/data_table { Column }
import ../chart/lens
import ../desk
import ../rules/swing { Swing }
import ../words

// The row of totals has no district.
data Line { district: Int?, name: Text, net: Int }
Line is fields.Fields

pub view Split(swing: Swing) {
  live table =
    data_table.table(lines_of(swing), line => "{line.district else -1}", columns(), is_paged: false)
  live largest = swing.rows.flat_map(row => row.map(cell => cell.abs())).max() else 0

  <data_table.Table
    table={@table}
    label="The swing by district and ballot type"
    cards={false}
    class="figures split-table"
  >
    view cell(line, field) {
      if field == "name" {
        <span class.sum={line.district is none}>{line.name}</span>
      } else if field.to_int() is some(kind) and line.district is some(district) {
        net = swing.rows[district][kind]
        <Net votes={net} heat={F64(net.abs()) / F64(max(@largest, 1))}/>
      } else if field.to_int() is some(kind) {
        <b><Net votes={swing.in_kind(kind)}/></b>
      } else {
        <b><Net votes={line.net}/></b>
      }
    }
  </data_table.Table>
}

// Votes toward the upper candidate have a plus, and those toward the lower have a minus.
pub view Net(votes: Int, heat: F64 = 0.0) {
  <span class="net candidate-{lens.hue(words.favored(lens.pair, votes))}" style.--heat={heat}>
    {words.signed(votes)}
  </span>
}

fn lines_of(swing: Swing) -> List<Line> {
  districts = desk.night.count().districts
  lines = List.filled_by(districts.size, i => Line {
    district: i,
    name: districts[i].name,
    net: swing.in_district(i),
  })

  [Line { district: none, name: "All districts", net: swing.net() }]
    + lines.sorted_by(line => -line.net.abs())
}

// A kind's column is named by its position.
fn columns() -> List<Column> {
  kinds = desk.night.count().kinds
  [
    data_table.column("name", "District", sortable: false),
    data_table.column("net", "All", sortable: false),
  ]
    + List.filled_by(
      kinds.size,
      i => data_table.column("{i}", kinds[i], numeric: true, has_data: false),
    )
}
