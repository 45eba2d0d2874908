// One pasted table: a row of headings, and then rows of cells.
import ../rules/count { Ballots }
import ./box { Box }
import ./headings { Role, role_of }
import ./marks { Choice, Mark, mark_of }
import ./names { key_of }
import ./numbers { read_ballots }
import ./rows { Mistake, Row, lines_in, separator_in, split_line, split_rows }

pub data Column { heading: Text, role: Role }

pub data Sheet { header: Row = Row {}, columns: List<Column> = [], rows: List<Row> = [] }

fn are_same_names(names: [Text], others: [Text]) -> Bool {
  names.size == others.size and every i, name in names { key_of(name) == key_of(others[i]) }
}

pub fn read_sheet(text: Str, box: Box = :batches, marks: [Choice] = []) -> Sheet {
  // Every line is one of the rows, unless it's blank or has just the headings.
  claim if succeeds {
    every i, line in lines_in(text) {
      split_line(i + 1, line, separator_in(text)) returns row
        and (row.is_blank()
          or are_same_names(row.without_padding(), result.columns.map(column => column.heading))
          or result.rows.has(row))
    }
  }

  claim if succeeds {
    every name in result.headings(:candidate) { mark_of(name, marks) == Mark.candidate }
  }

  rows = split_rows(text)
  header = rows.first() else return Sheet {}
  headings = header.without_padding()
  columns = headings.map(heading => Column { heading, role: role_of(heading, box, marks) })
  check_headings(columns, header.line)

  // Someone who pastes each new batch as it comes will often bring the headings along.
  Sheet {
    header,
    columns,
    rows: rows.filter(row => not are_same_names(row.without_padding(), headings)),
  }
}

fn check_headings(columns: [Column], line: Size) {
  for i, column in columns {
    if column.heading.is_empty() {
      fail Mistake { line, message: "Column {i + 1} has no heading." }
    }

    may_repeat = column.role is :candidate | :blank | :left_out | :unmarked
    earlier = columns[..i].first_where(other => {
      key_of(other.heading) == key_of(column.heading)
        or (other.role == column.role and not may_repeat)
    })

    if earlier is some(twin) {
      fail Mistake { line, message: "“{twin.heading}” and “{column.heading}” are the same column." }
    }
  }
}

pub fn Sheet.has(self, role: Role) -> Bool { @columns.any(column => column.role == role) }

pub fn Sheet.headings(self, role: Role) -> List<Text> {
  @columns.filter(column => column.role == role).map(column => column.heading)
}

// The row's cell in the column with this role. It's blank if there's no such column.
pub fn Sheet.cell(self, row: Row, role: Role) -> Text {
  position = @columns.find_where(column => column.role == role) else return ""
  row.cells.get(position) else ""
}

pub fn Sheet.number(self, row: Row, heading: Str) -> Ballots {
  // Keys are slow to make, and this runs for every number at each key that's typed in the editor.
  position = @columns.find_where(column => column.heading == heading)
    else @columns.find_where(column => key_of(column.heading) == key_of(heading))
    else panic("the headings have been checked")
  cell = row.cells.get(position) else ""
  if cell.is_empty() {
    fail row.mistake("There's no number under {heading}. Write 0 for none.")
  }

  read_ballots(cell) else fail row.mistake("“{cell}” under {heading} isn't a number of ballots.")
}
