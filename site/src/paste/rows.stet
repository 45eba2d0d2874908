// Splits pasted text into rows of cells, by tabs, commas or semicolons.
import csv
import unicode

// Something wrong with a pasted line, in words for the person who pasted it.
pub data Mistake { line: Size, message: Text }

// A row has every cell that was written, even an empty one at its end.
pub data Row { line: Size = 1, text: Text = "", cells: List<Text> = [] }

pub fn Row.is_blank(self) -> Bool { @cells.all(cell => cell.is_empty()) }

// The cells up to the last that has something in it. A spreadsheet often pads a row with more.
pub fn Row.without_padding(self) -> [Text] {
  last = @cells.find_last_where(cell => not cell.is_empty()) else return []
  @cells[..last + 1]
}

pub fn Row.mistake(self, message: Str) -> Mistake { Mistake { line: @line, message } }

// The names in the first row. This doesn't look at the later rows, so they may have mistakes.
pub fn headings_in(text: Str) -> List<Text> {
  separator = separator_in(text)
  for i, line in lines_in(text) {
    row = split_line(i + 1, line, separator) catch _ { return [] }
    if not row.is_blank() { return row.cells.filter(cell => cell != "") }
  }

  []
}

// Each line is split by itself. CSV lets a quoted cell run on to later lines, but then a stray
// quote in one note would swallow every row up to the next one.
pub fn split_rows(text: Str) -> List<Row> {
  claim if succeeds { has_rows_of(result, lines_in(text), separator_in(text)) }

  separator = separator_in(text)
  var rows = List<Row>()
  for i, line in lines_in(text) {
    row = split_line(i + 1, line, separator) catch e {
      fail Mistake { line: i + 1, message: complaint_about(e.kind) }
    }

    if not row.is_blank() { rows.push(row) }
  }

  rows
}

spec fn has_rows_of(rows: [Row], lines: [Text], separator: csv.Separator) -> Bool {
  every i, line in lines {
    split_line(i + 1, line, separator) returns row and (row.is_blank() or rows.has(row))
  }
}

// The guess goes by the rows too, where a cell such as `, "a, b; c"` can mislead it.
pub fn separator_in(text: Str) -> csv.Separator {
  guess = csv.guess_separator(text)
  header = lines_in(text).first_where(line => line.bytes.any(c => c is 'a'..='z' | 'A'..='Z'))
    else return guess
  if header.has(guess) { guess } else { csv.guess_separator(header) }
}

pub fn lines_in(text: Str) -> List<Text> {
  text.replace("\r\n", "\n").replace("\r", "\n").lines().map(line => "{line}")
}

pub fn split_line(line: Size, text: Str, separator: csv.Separator) -> Row {
  leniency = csv.Leniency { quotes: :allow_bare, trim_around_quotes: true }
  repaired = csv.repair(text, separator, leniency)
  cells: List<Text> =
    csv.rows(repaired, separator).flat_map(row => row.map(cell => "{unicode.trim(cell)}"))
  Row { line, text, cells }
}

fn complaint_about(kind: csv.ErrorKind) -> Text {
  if kind != :unclosed_quote { return "{kind.message()}." }
  "A quote isn't closed on this line. Keep each row on one line, with its note."
}
