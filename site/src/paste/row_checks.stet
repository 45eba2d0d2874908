// Refuses a row whose cells may have slid under the wrong headings, or that only adds up the
// others.
import unicode
import ./box { Box }
import ./column_checks { needed }
import ./headings { Role }
import ./names { key_of }
import ./numbers { read_ballots }
import ./rows { Row }
import ./sheet { Column, Sheet }

// Each check gives its objection, or none. The person is told of the first.
pub fn check_row(sheet: Sheet, row: Row, box: Box) {
  objection = cell_too_many(sheet, row)
    else number_as_note(sheet, row)
    else row_of_totals(sheet, row)
    else split_number(sheet, row, box)
    else cell_too_few(sheet, row)
  if objection is some(message) { fail row.mistake(message) }
}

// An unquoted 1,200 makes two cells, and pushes the row's last number out.
fn cell_too_many(sheet: Sheet, row: Row) -> Text? {
  if row.without_padding().size <= sheet.columns.size { return none }
  "This row has a cell too many. Is there a comma in a number or a note?"
}

// Or it pushes that number into the row's note.
fn number_as_note(sheet: Sheet, row: Row) -> Text? {
  note = sheet.cell(row, :note)
  if read_ballots(note) is none { return none }
  "The note “{note}” is only a number, so this row may have a cell too many. If it hasn't, add a word to the note."
}

const keys_for_total: List<Text> = ["total", "totals", "subtotal", "subtotals", "grandtotal"]

fn row_of_totals(sheet: Sheet, row: Row) -> Text? {
  has_label = [Role.batch, Role.district, Role.kind].any(role => {
    keys_for_total.has(key_of(sheet.cell(row, role).cut(':').0))
  })

  if has_label { "Leave out the row of totals." } else { none }
}

// The cell too many can go unnoticed if it fills the place of one that's missing. So this finds a
// pair of cells that may be one number, where something else in the row suggests that they are.
fn split_number(sheet: Sheet, row: Row, box: Box) -> Text? {
  for i, column in sheet.columns {
    if not may_be_number(column) { continue }
    next = try row.cells.get(i + 1)
    runs_into_note = sheet.columns.get(i + 1)?.role == Role.note
    pair = "{row.cells[i]},{if runs_into_note { next.cut(' ').0 } else { next }}"
    if not row.text.contains(pair) or read_ballots(pair) is none { continue }

    // The row's other commas have spaces after them.
    is_set_apart = row.text.contains(", {pair}") or row.text.starts_with("{pair}, ")
    fills_a_name =
      may_end_early(sheet, box) and (runs_into_note or has_number_for_name(sheet, row, i))
    if is_set_apart or fills_a_name or has_spare_comma(sheet, row) {
      return "Is “{pair}” one number or two? Take out its comma, or put a space after the comma."
    }
  }

  none
}

// A split number in a column that's left out would still push the other cells along.
fn may_be_number(column: Column) -> Bool { column.role.is_number() or column.role == :left_out }

// The last column is optional, so a row that's pushed along into it has no cell too many.
fn may_end_early(sheet: Sheet, box: Box) -> Bool {
  sheet.columns.last() is some(last) and not (last.role.is_number() or needed(box).has(last.role))
}

// A split number pushes digits into the next column of names.
fn has_number_for_name(sheet: Sheet, row: Row, after: Size) -> Bool {
  offset = sheet.columns[after..].find_where(column => not may_be_number(column)) else return false
  row.cells.get(after + offset) is some(cell) and read_ballots(cell) is not none
}

// The commas at the row's end run on further than those after the headings do.
fn has_spare_comma(sheet: Sheet, row: Row) -> Bool {
  columns_unfilled = sheet.columns.size - row.without_padding().size
  closing_commas(row) > columns_unfilled + closing_commas(sheet.header)
}

fn closing_commas(row: Row) -> Int {
  (_, tail) = unicode.split_suffix_where(row.text, c => c is ',' | ' ')
  tail.bytes.count(byte => byte == ',')
}

// A left-out column may hold anything, so nothing would show that its cell had slid under a
// candidate.
fn cell_too_few(sheet: Sheet, row: Row) -> Text? {
  if not sheet.has(:left_out) or row.cells.size >= sheet.columns.size { return none }
  "This row has too few cells. Since a column is left out, give each heading a cell, even an empty one."
}
