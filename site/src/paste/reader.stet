// Turns the three pasted tables into a Count. A count with any mistake is refused as a whole, since
// a chart that left out one row would show wrong totals from that row on.
import ../clock
import ../rules/count { Ballots, Count, District, Estimate, Report, Time, from_the_start }
import ./headings { check_columns, may_end_early }
import ./sheet { Role, Row, Sheet, key_of, read_sheet }
import ./source { Box, Source }

pub data Problem { box: Box, line: Size, message: Text }
pub type Reading = sound(Count) | flawed(List<Problem>)

const words_for_unknown: List<Text> = ["", "?", "unknown"]

pub fn read_count(source: Source) -> Reading {
  var reader = Reader {}
  batches = reader.open(source, :batches, Sheet {}) else return :flawed(reader.problems)
  reader.candidates = batches.headings(:candidate)
  reader.read_rows(batches, :batches)

  // A batch that couldn't be read would make its corrections look wrong too.
  boxes: List<Box> = if reader.problems.is_empty() {
    [:corrections, :expected]
  } else {
    [:expected]
  }

  for box in boxes {
    if reader.open(source, box, batches) is some(sheet) { reader.read_rows(sheet, box) }
  }

  if reader.problems.is_empty() { return :sound(reader.count()) }
  :flawed(reader.problems.sorted_by(problem => (Int(problem.box), problem.line)))
}

// Names in the order that they first appear, each as it was first spelled.
type Names { spellings: List<Text> = [], positions: Map<Text, Size> = Map() }

fn Names.find(self, name: Str) -> Size? { @positions.get(key_of(name)) }

fn Names.find_or_add(edit self, name: Str) -> Size {
  position = @positions.get_or_insert(key_of(name), @spellings.size)
  if position == @spellings.size { @spellings.push(name) }
  position
}

type Reader {
  problems: List<Problem> = [],
  candidates: List<Text> = [],
  districts: Names = Names {},
  kinds: Names = Names {},
  batches: Names = Names {},
  reports: List<Report> = [],
  // Each batch's latest report so far.
  latest: Map<Size, Report> = Map(),
  corrected: Set<(Size, Time)> = Set(),
  estimates: Map<Size, List<Estimate>> = Map(),
  has_dates: Bool? = none,
}

fn Reader.open(edit self, source: Source, box: Box, batches: Sheet) -> Sheet? {
  {
    sheet = read_sheet(source.text(box))
    check_columns(sheet, box, batches)
    some(sheet)
  } catch mistake {
    @problems.push(Problem { box, line: mistake.line, message: mistake.message })
    none
  }
}

fn Reader.read_rows(edit self, sheet: Sheet, box: Box) {
  // A correction keeps the district and the kind of the one before it, so they go in time order.
  rows = if box == :corrections {
    sheet.rows.sorted_by(row => clock.read_stamp(sheet.cell(row, :time))?.time else 0)
  } else {
    sheet.rows
  }

  for row in rows {
    @read_row(sheet, row, box) catch mistake {
      @problems.push(Problem { box, line: mistake.line, message: mistake.message })
    }
  }
}

fn Reader.read_row(edit self, sheet: Sheet, row: Row, box: Box) {
  sheet.check_width(row)
  if may_end_early(sheet, box) and sheet.doubtful_number(row) is some(pair) {
    fail row.mistake(
      "Is “{pair}” one number or two? Take out its comma, or put a space after the comma."
    )
  }

  match box {
    :batches => @read_batch(sheet, row)
    :corrections => @read_correction(sheet, row)
    :expected => @read_estimate(sheet, row)
  }
}

fn Reader.read_batch(edit self, sheet: Sheet, row: Row) {
  name = sheet.cell(row, :batch)
  if name.is_empty() { fail row.mistake("This batch has no name.") }
  if @batches.find(name) is not none {
    fail row.mistake("There's already a batch {name}. If this replaces it, it's a correction.")
  }

  kind = sheet.cell(row, :kind)
  district = @read_district(sheet, row)
  batch = @batches.find_or_add(name)
  @add_report(
    sheet,
    row,
    batch,
    district,
    @kinds.find_or_add(if kind == "" { "Unstated" } else { kind }),
  )
}

fn Reader.read_correction(edit self, sheet: Sheet, row: Row) {
  name = sheet.cell(row, :batch)
  batch = @batches.find(name) else fail row.mistake("There's no batch “{name}” to correct.")
  before = copy @latest[batch]
  time = @read_time(sheet, row)
  if time < before.time {
    fail row.mistake("Batch {name} wasn't reported until {clock.time_of_day(before.time)}.")
  }

  if @corrected.has((batch, time)) { fail row.mistake("Batch {name} is corrected twice at once.") }
  @corrected.add((batch, time))

  keeps_district = sheet.cell(row, :district).is_empty()
  district = if keeps_district { before.district } else { @read_district(sheet, row) }
  kind = sheet.cell(row, :kind)
  @add_report(
    sheet,
    row,
    batch,
    district,
    if kind == "" { before.kind } else { @kinds.find_or_add(kind) },
  )
}

fn Reader.add_report(edit self, sheet: Sheet, row: Row, batch: Size, district: Size, kind: Size) {
  time = @read_time(sheet, row)
  votes = @candidates.map(name => sheet.number(row, name))
  ballots = read_total(sheet, row, votes.sum(each => each))
  report = Report { time, batch, district, kind, votes, ballots, note: sheet.cell(row, :note) }
  @latest[batch] = report
  @reports.push(report)
}

fn read_total(sheet: Sheet, row: Row, votes: Int) -> Ballots {
  sum = votes + sheet.headings(:blank).sum(heading => sheet.number(row, heading))
  heading = sheet.headings(:total).first()
    else return Ballots.of(sum) else fail row.mistake("That's too many ballots for one batch.")
  total = sheet.number(row, heading)
  if total < sum or (sheet.has(:blank) and total != sum) {
    fail row.mistake(
      "The row adds up to {sum.with_commas()}, but its total is {total.with_commas()}."
    )
  }

  total
}

fn Reader.read_estimate(edit self, sheet: Sheet, row: Row) {
  district = @read_district(sheet, row)
  since = if sheet.cell(row, :time).is_empty() { from_the_start } else { @read_time(sheet, row) }
  role = if sheet.has(:expected) { Role.expected } else { :total }
  is_unknown = words_for_unknown.has(sheet.cell(row, role).lower_ascii())
  ballots = if is_unknown { none } else { some(sheet.number(row, sheet.headings(role)[0])) }
  edit estimates = @estimates.get_or_insert(district, [])
  if estimates.any(estimate => estimate.since == since) {
    fail row.mistake("{sheet.cell(row, :district)} is listed twice. Give a revision its own time.")
  }

  estimates.push(Estimate { since, ballots })
}

fn Reader.read_district(edit self, sheet: Sheet, row: Row) -> Size {
  name = sheet.cell(row, :district)
  if name.is_empty() { fail row.mistake("This row has no district.") }
  if name.lower_ascii() == "total" { fail row.mistake("Leave out the row of totals.") }
  @districts.find_or_add(name)
}

fn Reader.read_time(edit self, sheet: Sheet, row: Row) -> Time {
  cell = sheet.cell(row, :time)
  stamp = clock.read_stamp(cell)
    else fail row.mistake("“{cell}” isn't a time such as 21:05, 9:05 pm or 2026-11-03 21:05.")
  if @has_dates == not stamp.has_date {
    fail row.mistake("Give a date with every time, or with none.")
  }

  @has_dates = stamp.has_date
  stamp.time
}

fn Reader.count(self) -> Count {
  Count {
    candidates: @candidates,
    districts: List.filled_by(@districts.spellings.size, i => District {
      name: @districts.spellings[i],
      estimates: (@estimates.get(i) else []).sorted_by(estimate => estimate.since),
    }),
    kinds: @kinds.spellings,
    batches: @batches.spellings,
    // The sort is stable, so a correction stays after an original that has the same time.
    reports: @reports.sorted_by(report => report.time),
  }
}
