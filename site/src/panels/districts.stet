// Where the uncounted ballots were at the second cursor.
import fields
import extra/data_table
import ../cursors
import ../desk
import ../rules/count { Time }
import ../words

data Line { name: Text, counted: Int, expected: Int?, outstanding: Int? }
Line is fields.Fields

pub view Districts() {
  live columns = [
    data_table.column("name", "District"),
    data_table.column("progress", "Progress", has_data: false),
    data_table.column("counted", "Counted"),
    data_table.column("expected", "Expected"),
    data_table.column("outstanding", "Outstanding"),
  ]

  live table =
    data_table.table(lines_at(cursors.stretch.to), line => line.name, @columns, is_paged: false)

  <section class="panel districts">
    <h2>"Districts at B, {words.when(desk.night, cursors.stretch.to)}"</h2>
    <data_table.Table table={@table} label="Districts" cards={false} class="figures">
      view cell(line, field) {
        match field {
          "name" => "{line.name}"
          "progress" => <Progress line={line}/>
          "counted" => "{line.counted.with_commas()}"
          "expected" => "{words.known(line.expected)}"
          else => <span class.warning={line.outstanding is none}>
            {words.known(line.outstanding)}
          </span>
        }
      }
    </data_table.Table>
  </section>
}

view Progress(line: Line) {
  match line.expected {
    none => <span class="warning">"No estimate"</span>
    some(_) if line.outstanding is none => <span class="warning">"Over its estimate"</span>
    some(expected) => <progress
      aria-label="Counted in {line.name}"
      max={max(expected, 1)}
      value={line.counted}
    ></progress>
  }
}

fn lines_at(time: Time) -> List<Line> {
  counted = desk.night.ledger.tally_at(time).counted
  districts = desk.night.count().districts
  List.filled_by(districts.size, i => Line {
    name: districts[i].name,
    counted: counted[i],
    expected: districts[i].expected_at(time),
    outstanding: desk.night.ledger.backlog.outstanding_in(i, time),
  })
}
