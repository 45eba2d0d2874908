// Every batch and correction between the cursors.
import fields
import extra/data_table { DataTable }
import ../chart/lens
import ../cursors
import ../desk
import ../rules/entries { Entry }
import ../words
import ./split { Net }

data Line {
  position: Int,
  time: Int,
  report: Text,
  district: Text,
  kind: Text,
  ballots: Int,
  figures: Text,
  effect: Int,
  note: Text,
}

Line is fields.Fields

live lines =
  List.filled_by(desk.night.ledger.entries.size, i => line_for(desk.night.ledger.entries[i], i))

live first = desk.night.ledger.reported_by(cursors.stretch.from)
live end = desk.night.ledger.reported_by(cursors.stretch.to)

pub view Reports() {
  live columns = [
    data_table.column("time", "Time", searchable: false),
    data_table.column("report", "Report", cell_class: "wrap", also_shows: ["note"]),
    data_table.column("district", "District", filter: true),
    data_table.column("kind", "Type", filter: true),
    data_table.column("figures", "Votes", sortable: false, cell_class: "wrap"),
    data_table.column("ballots", "Ballots"),
    data_table.column("effect", "Toward {words.name(desk.night, lens.pair.upper)}"),
  ]

  live table = data_table.table(
    @lines[@first..@end],
    line => "{line.position}",
    @columns,
    default_sort: "time",
  )

  <section class="panel reports">
    <h2>"Reports after A, up to B"</h2>
    <DataTable table={@table} label="Reports" empty="Nothing was reported between the cursors.">
      view cell(line, field) {
        match field {
          "time" => "{words.when(desk.night, line.time)}"
          "report" => <ReportName line={line}/>
          "ballots" => "{line.ballots.with_commas()}"
          "effect" => <b><Net votes={line.effect}/></b>
          else => "{@table.cell_text(line, field)}"
        }
      }
    </DataTable>
  </section>
}

view ReportName(line: Line) {
  <div>
    <button class="link" on.click={show_on_chart(line.time)}>{line.report}</button>
    if not line.note.is_empty() { <div class="muted">{line.note}</div> }
  </div>
}

fn show_on_chart(time: Int) {
  cursors.surround(time)
  lens.show(lens.pair, cursors.stretch.from, time)
  Window.focus("frame")
}

fn line_for(entry: Entry, position: Size) -> Line {
  (count, report) = (desk.night.count(), entry.report)
  figures = List.filled_by(count.candidates.size, i => {
    was = if entry.replaced is some(old_report) and old_report.votes[i] != report.votes[i] {
      "{old_report.votes[i].with_commas()} → "
    } else {
      ""
    }

    "{count.candidates[i]} {was}{report.votes[i].with_commas()}"
  })

  Line {
    position,
    time: report.time,
    report: words.entry_name(desk.night, entry),
    district: count.districts[report.district].name,
    kind: count.kinds[report.kind],
    ballots: report.ballots,
    figures: figures.join(" · "),
    effect: entry.change(:margin(lens.pair)),
    note: [report.note, refiling(entry)].filter(part => not part.is_empty()).join(" · "),
  }
}

fn refiling(entry: Entry) -> Text {
  before = entry.replaced else return ""
  if before.district == entry.report.district and before.kind == entry.report.kind { return "" }
  count = desk.night.count()
  "Was {count.districts[before.district].name}, {count.kinds[before.kind]}"
}
