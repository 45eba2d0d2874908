// Where the uncounted ballots were at the second cursor.
import fields
import extra/data_table
import ../cursors
import ../desk
import ../rules/count { District, Time }
import ../rules/finishing { has_finished, says_finished }
import ../rules/gaps { Cause, gaps_in }
import ../rules/night { Night }
import ../words

data Line {
  name: Text,
  counted: Int,
  expected: Int?,
  outstanding: Int?,
  detail: Text,
  warning: Text?,
}

Line is fields.Fields

pub view Districts() {
  live columns = [
    data_table.column("name", "District"),
    data_table.column("progress", "Progress", has_data: false),
    data_table.column("counted", "Counted"),
    data_table.column("expected", "Expected"),
    data_table.column("outstanding", "Outstanding"),
  ]

  live table = data_table.table(
    lines_at(desk.night, cursors.stretch.to),
    line => line.name,
    @columns,
    is_paged: false,
  )

  <section class="panel districts">
    <h2>"Districts at B, {words.when(desk.night, cursors.stretch.to)}"</h2>
    <data_table.Table table={@table} label="Districts" cards={false} class="figures">
      view cell(line, field) {
        match field {
          "name" => <Name line={line}/>
          "progress" => <Progress line={line}/>
          "counted" => "{line.counted.with_commas()}"
          "expected" => "{words.known(line.expected)}"
          else => <span class.warning={line.outstanding is none}>
            {words.known(line.outstanding)}
          </span>
        }
      }
    </data_table.Table>
  </section>
}

view Name(line: Line) {
  <div>
    {line.name}
    if not line.detail.is_empty() { <div class="remaining muted">{line.detail}</div> }
  </div>
}

view Progress(line: Line) {
  if line.warning is some(warning) {
    <span class="warning">{warning}</span>
  } else if line.expected is some(expected) {
    <progress
      aria-label="Counted in {line.name}"
      max={max(expected, 1)}
      value={line.counted}
    ></progress>
  }
}

table warning_for(cause: Cause) -> Text {
  :no_estimate                 => "No estimate"
  :over_expected or :over_left => "Over its estimate"
  :over_whole                  => "Rows disagree"
}

fn lines_at(night: Night, time: Time) -> List<Line> {
  counted = night.ledger.tally_at(time).counted
  List.filled_by(counted.size, i => {
    district = night.count().districts[i]
    outstanding = night.ledger.backlog.outstanding_in(i, time)
    Line {
      name: district.name,
      counted: counted[i],
      expected: if outstanding is some(left) {
        counted[i] + left
      } else {
        stated_total(district, time)
      },
      outstanding,
      detail: detail_of(night, i, time),
      warning: gaps_in(night.ledger.backlog, i, time).first().map(gap => warning_for(gap.cause)),
    }
  })
}

fn stated_total(district: District, time: Time) -> Int? {
  whole = district.estimates[try district.in_force(none, time)]
  if whole.is_left { none } else { whole.ballots }
}

// Gives "Finished", or "Day finished · 10 Mail ballots left".
fn detail_of(night: Night, district: Size, time: Time) -> Text {
  backlog = night.ledger.backlog
  var parts = List<Text>()
  if has_finished(backlog, district, time) { parts.push("Finished") }
  for kind, name in night.count().kinds {
    estimate = night.count().districts[district].in_force(kind, time) else continue
    if says_finished(backlog, district, kind, time) {
      parts.push("{name} finished")
    } else {
      parts.push(words.ballots_left(night, kind, backlog.left_by(district, estimate, time)))
    }
  }

  parts.join(" · ")
}
