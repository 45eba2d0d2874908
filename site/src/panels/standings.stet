// The whole race at each of the two cursors.
import fields
import extra/data_table
import ../chart/lens
import ../cursors
import ../desk
import ../rules/standing { Reach, Standing, standing_at }
import ../words

data Line {
  key id: Text,
  label: Text,
  candidate: Int? = none,
  first: Text,
  second: Text,
  change: Text = "",
}

Line is fields.Fields

live first = standing_at(desk.night.ledger, cursors.stretch.from)
live second = standing_at(desk.night.ledger, cursors.stretch.to)

pub view Standings() {
  live columns = [
    data_table.column("label", "Figure", sortable: false),
    data_table.column(
      "first",
      "A, {words.when(desk.night, @first.time)}",
      sortable: false,
      numeric: true,
    ),
    data_table.column(
      "second",
      "B, {words.when(desk.night, @second.time)}",
      sortable: false,
      numeric: true,
    ),
    data_table.column("change", "Change", sortable: false, numeric: true),
  ]

  live table =
    data_table.table(lines_for(@first, @second), line => line.id, @columns, is_paged: false)

  <section class="panel standings">
    <h2>"Totals at the cursors"</h2>
    <data_table.Table table={@table} label="Totals at the cursors" cards={false} class="figures">
      view cell(line, field) {
        if field == "label" and line.candidate is some(candidate) {
          <b class="tinted candidate-{lens.hue(candidate)}">{line.label}</b>
        } else {
          {@table.cell_text(line, field)}
        }
      }
    </data_table.Table>
  </section>
}

fn lines_for(a: Standing, b: Standing) -> List<Line> {
  candidates = List.filled_by(a.votes.size, i => {
    Line { ..numbers(words.name(desk.night, i), a.votes[i], b.votes[i]), id: "{i}", candidate: i }
  })

  candidates + [
    numbers("Blank or spoiled", a.counted - a.votes.sum(), b.counted - b.votes.sum()),
    numbers("Ballots counted", a.counted, b.counted),
    numbers("Outstanding", a.outstanding, b.outstanding),
    Line { id: "lead", label: "Lead", first: lead_in(a), second: lead_in(b) },
    Line {
      id: "reach",
      label: "Beyond reach?",
      first: answer(a.reach()),
      second: answer(b.reach()),
    },
  ]
}

fn numbers(label: Str, a: Int?, b: Int?) -> Line {
  change = if (a, b) is (some(before), some(after)) { words.signed(after - before) } else { "" }
  Line { id: label, label, first: words.known(a), second: words.known(b), change }
}

fn lead_in(standing: Standing) -> Text {
  lead = standing.lead else return "Tied"
  "{words.name(desk.night, lead.leader)} by {lead.votes.with_commas()}"
}

table answer(reach: Reach) -> Str {
  :beyond  => "Yes"
  :within  => "No"
  :unknown => "Can't say"
}
