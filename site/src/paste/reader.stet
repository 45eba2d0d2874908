// Turns the three pasted tables into a Count. A count with any mistake is refused as a whole, since
// a chart that left out one row would show wrong totals from that row on.
import ../clock
import ../rules/count { Ballots, Count, District, Estimate, Report, Time, from_the_start }
import ./box { Box }
import ./column_checks { check_columns }
import ./headings { Role }
import ./marks { Mark, mark_of }
import ./names { Names, key_of }
import ./readings {
  are_distinct, are_told_apart, has_batch_of, has_estimate, has_every_row, has_figures_of,
  has_kind_of, has_report, is_estimate_of, is_named,
}
import ./register { Register }
import ./row_checks { check_row }
import ./rows { Row }
import ./sheet { Sheet }
import ./source { Source }

pub data Problem { box: Box, line: Size, message: Text }

// A count is unmarked while one of its unknown headings has no mark.
pub type Reading = sound(Count) | flawed(List<Problem>) | unmarked

const words_for_unknown: List<Text> = ["", "?", "unknown"]

pub fn read_count(source: Source) -> Reading {
  // Every pasted row is in the count, or else the count is refused with a reason.
  claim match result {
    :sound(count) => has_every_row(count, source)
    :flawed(problems) => not problems.is_empty()
    :unmarked => source.sheet(:batches) returns sheet and sheet.has(:unmarked)
  }

  // A name and a district fit just one batch, so no row can have been put on its namesake.
  claim if result is :sound(count) {
    are_told_apart(count.batches) and are_distinct(count.districts.map(it => it.name))
  }

  // Nobody is a candidate unless the person said so.
  claim if result is :sound(count) {
    every name in count.candidates { mark_of(name, source.marks) == Mark.candidate }
  }

  var reader = Reader {}
  batches = reader.open(source, :batches, Sheet {}) else return :flawed(reader.problems)
  if batches.has(:unmarked) { return :unmarked }
  reader.candidates = batches.headings(:candidate)
  reader.read_rows(batches, :batches)

  // A batch that couldn't be read would make its corrections look wrong too.
  if reader.problems.is_empty() { reader.read_table(source, :corrections, batches) }
  reader.read_table(source, :expected, batches)

  if not reader.problems.is_empty() {
    return :flawed(reader.problems.sorted_by(problem => (Int(problem.box), problem.line)))
  }

  // Reading the later tables has lost none of the earlier ones' rows.
  prove source.sheet(:corrections) returns sheet
    and every row in sheet.rows { reader.holds_report(sheet, row, :corrections) }
  count = reader.count()
  prove every row in batches.rows { has_report(count, batches, row, :batches) }
  prove source.sheet(:corrections) returns sheet
    and every row in sheet.rows { has_report(count, sheet, row, :corrections) }
  :sound(count)
}

type Reader {
  problems: List<Problem> = [],
  candidates: List<Text> = [],
  districts: Names = Names(),
  kinds: Names = Names(),
  register: Register = Register(),
  reports: List<Report> = [],
  // Each batch's latest report so far.
  latest: Map<Size, Report> = Map(),
  corrected: Set<(Size, Time)> = Set(),
  estimates: Map<Size, List<Estimate>> = Map(),
  has_dates: Bool? = none,
}

fn Reader.open(edit self, source: Source, box: Box, batches: Sheet) -> Sheet? {
  claim if result is some(sheet) {
    identical(self, old self) and source.sheet(box) returns whole and identical(sheet, whole)
  } else {
    not @problems.is_empty()
  }

  {
    sheet = source.sheet(box)
    check_columns(sheet, box, batches)
    some(sheet)
  } catch mistake {
    @problems.push(Problem { box, line: mistake.line, message: mistake.message })
    none
  }
}

fn Reader.read_table(edit self, source: Source, box: Box, batches: Sheet) {
  claim if @problems.is_empty() {
    source.sheet(box) returns sheet and @has_taken_in(old self, sheet, sheet.rows, box)
  }

  if @open(source, box, batches) is some(sheet) { @read_rows(sheet, box) }
}

fn Reader.read_rows(edit self, sheet: Sheet, box: Box) {
  claim if @problems.is_empty() { @has_taken_in(old self, sheet, sheet.rows, box) }

  // A correction keeps the district and the kind of the one before it, so they go in time order.
  rows = if box == :corrections {
    sheet.rows.sorted_by(row => clock.read_stamp(sheet.cell(row, :time))?.time else 0)
  } else {
    sheet.rows
  }

  for i, row in rows {
    invariant if @problems.is_empty() { @has_taken_in(old self, sheet, rows[..i], box) }

    @read_row(sheet, row, box) catch mistake {
      @problems.push(Problem { box, line: mistake.line, message: mistake.message })
    }
  }
}

fn Reader.read_row(edit self, sheet: Sheet, row: Row, box: Box) {
  claim if succeeds { @has_added(old self, sheet, row, box) }

  check_row(sheet, row, box)
  match box {
    :batches => @read_batch(sheet, row)
    :corrections => @read_correction(sheet, row)
    :expected => @read_estimate(sheet, row)
  }
}

fn Reader.read_batch(edit self, sheet: Sheet, row: Row) {
  claim if succeeds { @has_added(old self, sheet, row, :batches) }

  name = sheet.cell(row, :batch)
  if name.is_empty() { fail row.mistake("This batch has no name.") }
  kind = sheet.cell(row, :kind)
  district = @read_district(sheet, row)
  batch = @register.add(name, district)
    else fail row.mistake("There's already a batch {name}. If this replaces it, it's a correction.")
  @add_report(
    sheet,
    row,
    batch,
    district,
    @kinds.find_or_add(if kind == "" { "Unstated" } else { kind }),
  )
}

fn Reader.read_correction(edit self, sheet: Sheet, row: Row) {
  claim if succeeds { @has_added(old self, sheet, row, :corrections) }

  name = sheet.cell(row, :batch)
  batch = @batch_to_correct(sheet, row)
  before = copy @latest[batch]
  time = @read_time(sheet, row)
  if time < before.time {
    fail row.mistake("Batch {name} wasn't reported until {clock.time_of_day(before.time)}.")
  }

  if @corrected.has((batch, time)) { fail row.mistake("Batch {name} is corrected twice at once.") }
  @corrected.add((batch, time))

  keeps_district = sheet.cell(row, :district).is_empty()
  district = if keeps_district { before.district } else { @read_district(sheet, row) }
  if district != before.district { @check_refiling(sheet, row, before) }
  kind = sheet.cell(row, :kind)
  @add_report(
    sheet,
    row,
    batch,
    district,
    if kind == "" { before.kind } else { @kinds.find_or_add(kind) },
  )
}

// Where a name is shared, the row's district picks the batch. Otherwise it's free to refile it.
fn Reader.batch_to_correct(self, sheet: Sheet, row: Row) -> Size {
  claim if succeeds {
    @register.batches.get(result) is some(batch)
      and key_of(batch.name) == key_of(sheet.cell(row, :batch))
      and if batch.is_shared {
        not sheet.cell(row, :district).is_empty()
          and @districts.find(sheet.cell(row, :district)) == batch.district
      }
  }

  (name, place) = (sheet.cell(row, :batch), sheet.cell(row, :district))
  first = @register.first_named(name) else fail row.mistake("There's no batch “{name}” to correct.")
  if not @register.batches[first].is_shared { return first }
  if place.is_empty() {
    fail row.mistake("More than one district has a batch {name}. Say which under District.")
  }

  if @districts.find(place) is some(district) and @register.find(name, district) is some(batch) {
    return batch
  }

  fail row.mistake(
    "{place} has no batch “{name}” to correct. To refile a batch, give it a name of its own."
  )
}

// Where batches are numbered by district, new votes from another district are more likely to be for
// its own batch of that number, which wasn't pasted.
fn Reader.check_refiling(self, sheet: Sheet, row: Row, before: Report) {
  if not @register.has_shared_name() { return }
  if @candidates.map(name => sheet.number(row, name)) == before.votes { return }

  name = sheet.cell(row, :batch)
  (from, to) = (@districts.spellings[before.district], sheet.cell(row, :district))
  fail row.mistake(
    "This would move batch {name} from {from} to {to} and change its votes. Changing both takes two corrections. "
      + "If {to} has its own batch {name}, add it to the batches."
  )
}

fn Reader.add_report(edit self, sheet: Sheet, row: Row, batch: Size, district: Size, kind: Size) {
  claim if succeeds {
    @keeps(old self)
      and identical(@register, old @register)
      and @reports.size == old @reports.size + 1
      and @reports.last() is some(added)
      and (added.batch, added.district, added.kind) == (batch, district, kind)
      and has_figures_of(added, @candidates, sheet, row)
  }

  time = @read_time(sheet, row)
  votes = @candidates.map(name => sheet.number(row, name))
  ballots = read_total(sheet, row, votes.sum(each => each))
  report = Report { time, batch, district, kind, votes, ballots, note: sheet.cell(row, :note) }
  @latest[batch] = report
  @reports.push(report)
}

fn read_total(sheet: Sheet, row: Row, votes: Int) -> Ballots {
  sum = votes + sheet.headings(:blank).sum(heading => sheet.number(row, heading))
  heading = sheet.headings(:total).first()
    else return Ballots.of(sum) else fail row.mistake("That's too many ballots for one batch.")
  total = sheet.number(row, heading)
  if total < sum or (sheet.has(:blank) and total != sum) {
    fail row.mistake(
      "The row adds up to {sum.with_commas()}, but its total is {total.with_commas()}."
    )
  }

  total
}

fn Reader.read_estimate(edit self, sheet: Sheet, row: Row) {
  claim if succeeds { @has_added(old self, sheet, row, :expected) }

  district = @read_district(sheet, row)
  since = if sheet.cell(row, :time).is_empty() { from_the_start } else { @read_time(sheet, row) }
  is_left = not sheet.cell(row, :left).is_empty()
  total = if sheet.has(:expected) { Role.expected } else { :total }
  if is_left and not sheet.cell(row, total).is_empty() {
    fail row.mistake("Give the ballots expected or the ballots left, but not both.")
  }

  if is_left and since == from_the_start { fail row.mistake("Ballots left need a time.") }
  ballots = read_figure(sheet, row, if is_left { :left } else { total })
  name = sheet.cell(row, :kind)
  kind = if name.is_empty() { none } else { some(@kinds.find_or_add(name)) }
  edit estimates = @estimates.get_or_insert(district, [])
  if estimates.any(it => it.since == since and it.kind == kind) {
    fail row.mistake("{sheet.cell(row, :district)} is listed twice. Give a revision its own time.")
  }

  if estimates.any(it => it.since == since and it.overlaps(kind)) {
    fail row.mistake(
      "{sheet.cell(row, :district)} is listed both as a whole and by type. Give the later row its own time."
    )
  }

  estimates.push(Estimate { since, ballots, is_left, kind })
}

fn read_figure(sheet: Sheet, row: Row, role: Role) -> Ballots? {
  word = sheet.cell(row, role).lower_ascii()
  if words_for_unknown.has(word) { return none }
  if role == :left and word == "finished" { return 0 }
  sheet.number(row, sheet.headings(role)[0])
}

fn Reader.read_district(edit self, sheet: Sheet, row: Row) -> Size {
  name = sheet.cell(row, :district)
  if name.is_empty() { fail row.mistake("This row has no district.") }
  @districts.find_or_add(name)
}

fn Reader.read_time(edit self, sheet: Sheet, row: Row) -> Time {
  claim identical(self, Reader { ..old self, has_dates: @has_dates })
  claim if succeeds { clock.read_stamp(sheet.cell(row, :time))?.time == result }

  cell = sheet.cell(row, :time)
  stamp = clock.read_stamp(cell) else fail row.mistake(complaint_about_time(cell))
  if @has_dates == not stamp.has_date {
    fail row.mistake("Give a date with every time, or with none.")
  }

  @has_dates = stamp.has_date
  stamp.time
}

fn complaint_about_time(cell: Str) -> Text {
  if clock.read_time_of_day(cell) is none {
    return "“{cell}” isn't a time such as 21:05, 9:05 pm or 2026-11-03 21:05."
  }

  "“{cell}” could be on election day or the next. Give every time a date, as in 2026-11-03 {cell}."
}

fn Reader.count(self) -> Count {
  claim result.candidates == @candidates and result.reports.size == @reports.size
  claim identical(result.batches, @register.batches)
  claim are_distinct(result.districts.map(it => it.name))
  claim every sheet: Sheet {
    every row: Row {
      every box: Box {
        if @holds_report(sheet, row, box) { has_report(result, sheet, row, box) }
      }
    }
  }

  claim every sheet: Sheet {
    every row: Row {
      if @holds_estimate(sheet, row) { has_estimate(result, sheet, row) }
    }
  }

  Count {
    candidates: @candidates,
    districts: List.filled_by(@districts.spellings.size, i => District {
      name: @districts.spellings[i],
      estimates: (@estimates.get(i) else []).sorted_by(estimate => estimate.since),
    }),
    kinds: @kinds.spellings,
    batches: @register.batches,
    // The sort is stable, so a correction stays after an original that has the same time.
    reports: @reports.sorted_by(report => report.time),
    has_dates: @has_dates == true,
  }
}

spec fn Reader.holds_report(self, sheet: Sheet, row: Row, box: Box) -> Bool {
  any report in @reports {
    has_figures_of(report, @candidates, sheet, row)
      and has_batch_of(report, @register.batches, sheet, row, box)
      and is_named(@districts.spellings, report.district, sheet.cell(row, :district))
      and is_named(@kinds.spellings, report.kind, sheet.cell(row, :kind))
  }
}

spec fn Reader.holds_estimate(self, sheet: Sheet, row: Row) -> Bool {
  any district, name in @districts.spellings {
    key_of(name) == key_of(sheet.cell(row, :district))
      and @estimates.get(district) is some(estimates)
      and any estimate in estimates {
        is_estimate_of(estimate, sheet, row)
          and has_kind_of(estimate, @kinds.spellings, sheet.cell(row, :kind))
      }
  }
}

spec fn Reader.holds(self, sheet: Sheet, row: Row, box: Box) -> Bool {
  if box == :expected { @holds_estimate(sheet, row) } else { @holds_report(sheet, row, box) }
}

// Nothing that had been read has been changed.
spec fn Reader.keeps(self, before: Reader) -> Bool {
  identical(@problems, before.problems)
    and identical(@candidates, before.candidates)
    and before.reports.is_prefix_of(@reports)
    and @register.keeps(before.register)
    and before.districts.spellings.is_prefix_of(@districts.spellings)
    and before.kinds.spellings.is_prefix_of(@kinds.spellings)
    and every district, earlier in before.estimates {
      @estimates.get(district) is some(estimates) and earlier.is_prefix_of(estimates)
    }
}

spec fn Reader.has_added(self, before: Reader, sheet: Sheet, row: Row, box: Box) -> Bool {
  @keeps(before)
    and @holds(sheet, row, box)
    and @reports.size == before.reports.size + (if box == :expected { 0 } else { 1 })
    and @has_registered(before, box, 1)
}

spec fn Reader.has_taken_in(self, before: Reader, sheet: Sheet, rows: [Row], box: Box) -> Bool {
  @keeps(before)
    and (every row in rows { @holds(sheet, row, box) })
    and @reports.size == before.reports.size + (if box == :expected { 0 } else { rows.size })
    and @has_registered(before, box, rows.size)
}

// Each row of batches is a new batch, and no other row touches them.
spec fn Reader.has_registered(self, before: Reader, box: Box, rows: Size) -> Bool {
  if box == :batches {
    @register.batches.size == before.register.batches.size + rows
  } else {
    identical(@register, before.register)
  }
}
