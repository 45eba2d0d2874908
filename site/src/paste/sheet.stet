// One pasted table: a row of headings, and then rows of cells.
import ../rules/count { Ballots }
import ./box { Box }
import ./headings { Role, role_of }
import ./marks { Choice, Mark, mark_of }
import ./names { key_of }
import ./numbers { read_ballots }
import ./rows { Mistake, Row, lines_in, separator_in, split_line, split_rows }

pub data Column { heading: Text, role: Role }

// A split number in a column that's left out would still push the other cells along.
fn Column.may_be_number(self) -> Bool { @role.is_number() or @role == :left_out }

// `line` and `width` are those of the row of headings.
pub data Sheet { line: Size = 1, width: Int = 0, columns: List<Column> = [], rows: List<Row> = [] }

fn are_same_names(names: [Text], others: [Text]) -> Bool {
  names.size == others.size and every i, name in names { key_of(name) == key_of(others[i]) }
}

pub fn read_sheet(text: Str, box: Box = :batches, marks: [Choice] = []) -> Sheet {
  // Every line is one of the rows, unless it has no cells or just the headings.
  claim if succeeds {
    every i, line in lines_in(text) {
      split_line(i + 1, line, separator_in(text)) returns row
        and (row.cells.is_empty()
          or are_same_names(row.cells, result.columns.map(column => column.heading))
          or result.rows.has(row))
    }
  }

  claim if succeeds {
    every name in result.headings(:candidate) { mark_of(name, marks) == Mark.candidate }
  }

  rows = split_rows(text)
  header = rows.first() else return Sheet {}
  columns = header.cells.map(heading => Column { heading, role: role_of(heading, box, marks) })
  check_headings(columns, header.line)

  // Someone who pastes each new batch as it comes will often bring the headings along.
  Sheet {
    line: header.line,
    width: header.width(),
    columns,
    rows: rows.filter(row => not are_same_names(row.cells, header.cells)),
  }
}

fn check_headings(columns: [Column], line: Size) {
  for i, column in columns {
    if column.heading.is_empty() {
      fail Mistake { line, message: "Column {i + 1} has no heading." }
    }

    may_repeat = column.role is :candidate | :blank | :left_out | :unmarked
    earlier = columns[..i].first_where(other => {
      key_of(other.heading) == key_of(column.heading)
        or (other.role == column.role and not may_repeat)
    })

    if earlier is some(twin) {
      fail Mistake { line, message: "“{twin.heading}” and “{column.heading}” are the same column." }
    }
  }
}

pub fn Sheet.has(self, role: Role) -> Bool { @columns.any(column => column.role == role) }

pub fn Sheet.headings(self, role: Role) -> List<Text> {
  @columns.filter(column => column.role == role).map(column => column.heading)
}

// The row's cell in the column with this role. It's blank if there's no such column.
pub fn Sheet.cell(self, row: Row, role: Role) -> Text {
  position = @columns.find_where(column => column.role == role) else return ""
  row.cells.get(position) else ""
}

pub fn Sheet.number(self, row: Row, heading: Str) -> Ballots {
  // Keys are slow to make, and this runs for every number at each key that's typed in the editor.
  position = @columns.find_where(column => column.heading == heading)
    else @columns.find_where(column => key_of(column.heading) == key_of(heading))
    else panic("the headings have been checked")
  cell = row.cells.get(position) else ""
  if cell.is_empty() {
    fail row.mistake("There's no number under {heading}. Write 0 for none.")
  }

  read_ballots(cell) else fail row.mistake("“{cell}” under {heading} isn't a number of ballots.")
}

const keys_for_total: List<Text> = ["total", "totals", "subtotal", "subtotals", "grandtotal"]

pub fn Sheet.is_row_of_totals(self, row: Row) -> Bool {
  [Role.batch, Role.district, Role.kind].any(role => {
    keys_for_total.has(key_of(@cell(row, role).cut(':').0))
  })
}

// An unquoted 1,200 makes two cells, and pushes the row's last number out or into its note.
pub fn Sheet.check_width(self, row: Row) {
  if row.cells.size > @columns.size {
    fail row.mistake("This row has a cell too many. Is there a comma in a number or a note?")
  }

  note = @cell(row, :note)
  if read_ballots(note) is not none {
    fail row.mistake(
      "The note “{note}” is only a number, so this row may have a cell too many. If it hasn't, add a word to the note."
    )
  }
}

// A left-out column may hold anything, so nothing would show that its cell had slid under a
// candidate.
pub fn Sheet.check_is_whole(self, row: Row) {
  if @has(:left_out) and row.written < @columns.size {
    fail row.mistake(
      "This row has too few cells. Since a column is left out, give each heading a cell, even an empty one."
    )
  }
}

// The cell too many can go unnoticed if it fills the place of one that's missing. So this finds a
// pair of cells that may be one number, where something else in the row suggests that they are.
pub fn Sheet.doubtful_number(self, row: Row, may_end_early: Bool) -> Text? {
  for i, column in @columns {
    if not column.may_be_number() { continue }
    next = try row.cells.get(i + 1)
    runs_into_note = @columns.get(i + 1)?.role == Role.note
    pair = "{row.cells[i]},{if runs_into_note { next.cut(' ').0 } else { next }}"
    if not row.text.contains(pair) or read_ballots(pair) is none { continue }

    // The row's other commas have spaces after them.
    is_set_apart = row.text.contains(", {pair}") or row.text.starts_with("{pair}, ")
    fills_a_name = may_end_early and (runs_into_note or @has_number_for_name(row, i))
    if is_set_apart or fills_a_name or row.width() > @width { return pair }
  }

  none
}

// A split number pushes digits into the next column of names.
fn Sheet.has_number_for_name(self, row: Row, after: Size) -> Bool {
  offset = @columns[after..].find_where(column => not column.may_be_number()) else return false
  row.cells.get(after + offset) is some(cell) and read_ballots(cell) is not none
}
