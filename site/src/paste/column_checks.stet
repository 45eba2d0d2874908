// Which columns each of the three tables has to have, and which it may.
import ./box { Box }
import ./headings { Role }
import ./names { key_of }
import ./sheet { Sheet }

pub table needed(box: Box) -> List<Role> {
  :batches     => [:time, :batch, :district]
  :corrections => [:time, :batch]
  :expected    => [:district]
}

table allows(box: Box, role: Role) -> Bool {
  :expected | :district or :kind or :expected or :total or :left or :time or :note => true
  :expected | _         => false
  _         | :expected => false
  _         | _         => true
}

// `batches` is the table of batches, which the corrections have to match.
pub fn check_columns(sheet: Sheet, box: Box, batches: Sheet) {
  if objection(sheet, box, batches) is some(message) { fail sheet.header.mistake(message) }
}

fn objection(sheet: Sheet, box: Box, batches: Sheet) -> Text? {
  if sheet.columns.is_empty() {
    return if box == :batches { "Paste a row of headings, and at least one batch." } else { none }
  }

  if needed(box).first_where(role => not sheet.has(role)) is some(role) {
    return "The first row has to be headings, and one of them has to be “{role.name}”."
  }

  if sheet.columns.first_where(column => not allows(box, column.role)) is some(column) {
    return "The column “{column.heading}” doesn't belong in this table."
  }

  match box {
    // The editor asks about these, and any of them may yet be a candidate.
    :batches if sheet.has(:unmarked) => none
    :batches if sheet.headings(:candidate).size < 2 => "Give at least two candidates a column."
    :batches if sheet.rows.is_empty() => "Paste at least one batch under the headings."
    :corrections if sheet.has(:unmarked) or candidates(sheet) != candidates(batches) =>
      "The candidates have to be those of the batches: {batches.headings(:candidate).join(", ")}."
    :corrections if counts_blanks(batches) and not counts_blanks(sheet) =>
      "A correction replaces its whole batch, so it needs a Blank or a Total column too."
    :corrections if leaves_out_blanks(sheet, batches) => "A correction replaces its whole batch, so it needs a Total column, or all of {batches.headings(:blank).join(", ")}."
    :expected if sheet.has(:expected) and sheet.has(:total) =>
      "Give just one column of ballots, with the heading “expected”."
    :expected if not sheet.columns.any(column => column.role.is_number()) =>
      "Give a column of ballots, with the heading “expected” or “left”."
    else => none
  }
}

fn candidates(sheet: Sheet) -> List<Text> { sheet.headings(:candidate).map(key_of).sorted() }

fn counts_blanks(sheet: Sheet) -> Bool { sheet.has(:blank) or sheet.has(:total) }

fn leaves_out_blanks(sheet: Sheet, batches: Sheet) -> Bool {
  not sheet.has(:total) and sheet.headings(:blank).size < batches.headings(:blank).size
}
