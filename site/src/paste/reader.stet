// Turns the three pasted tables into a Count. A count with any mistake is refused as a whole, since
// a chart that left out one row would show wrong totals from that row on.
import ../clock
import ../rules/count { Ballots, Count, District, Estimate, Report, Time, from_the_start }
import ./box { Box }
import ./column_checks { check_columns }
import ./headings { Role }
import ./marks { Mark, mark_of }
import ./names { Names, key_of }
import ./readings {
  are_distinct, are_told_apart, has_batch_of, has_estimate, has_every_row, has_figures_of,
  has_kind_of, has_report, is_estimate_of, is_named,
}
import ./register { Register }
import ./row_checks { check_row }
import ./rows { Row }
import ./sheet { Sheet }
import ./source { Source }

part reader/batches, reader/cells, reader/corrections, reader/estimates, reader/progress

pub data Problem { box: Box, line: Size, message: Text }

// A count is unmarked while one of its unknown headings has no mark.
pub type Reading = sound(Count) | flawed(List<Problem>) | unmarked

pub fn read_count(source: Source) -> Reading {
  // Every pasted row is in the count, or else the count is refused with a reason.
  claim match result {
    :sound(count) => has_every_row(count, source)
    :flawed(problems) => not problems.is_empty()
    :unmarked => source.sheet(:batches) returns sheet and sheet.has(:unmarked)
  }

  // A name and a district fit just one batch, so no row can have been put on its namesake.
  claim if result is :sound(count) {
    are_told_apart(count.batches) and are_distinct(count.districts.map(it => it.name))
  }

  // Nobody is a candidate unless the person said so.
  claim if result is :sound(count) {
    every name in count.candidates { mark_of(name, source.marks) == Mark.candidate }
  }

  var reader = Reader {}
  batches = reader.open(source, :batches, Sheet {}) else return :flawed(reader.problems)
  if batches.has(:unmarked) { return :unmarked }
  reader.candidates = batches.headings(:candidate)
  reader.read_rows(batches, :batches)

  // A batch that couldn't be read would make its corrections look wrong too.
  if reader.problems.is_empty() { reader.read_table(source, :corrections, batches) }
  reader.read_table(source, :expected, batches)

  if not reader.problems.is_empty() {
    return :flawed(reader.problems.sorted_by(problem => (Int(problem.box), problem.line)))
  }

  // Reading the later tables has lost none of the earlier ones' rows.
  prove source.sheet(:corrections) returns sheet
    and every row in sheet.rows { reader.holds_report(sheet, row, :corrections) }
  count = reader.count()
  prove every row in batches.rows { has_report(count, batches, row, :batches) }
  prove source.sheet(:corrections) returns sheet
    and every row in sheet.rows { has_report(count, sheet, row, :corrections) }
  :sound(count)
}

type Reader {
  problems: List<Problem> = [],
  candidates: List<Text> = [],
  districts: Names = Names(),
  kinds: Names = Names(),
  register: Register = Register(),
  reports: List<Report> = [],
  // Each batch's latest report so far.
  latest: Map<Size, Report> = Map(),
  corrected: Set<(Size, Time)> = Set(),
  estimates: Map<Size, List<Estimate>> = Map(),
  has_dates: Bool? = none,
}

fn Reader.open(edit self, source: Source, box: Box, batches: Sheet) -> Sheet? {
  claim if result is some(sheet) {
    identical(self, old self) and source.sheet(box) returns whole and identical(sheet, whole)
  } else {
    not @problems.is_empty()
  }

  {
    sheet = source.sheet(box)
    check_columns(sheet, box, batches)
    some(sheet)
  } catch mistake {
    @problems.push(Problem { box, line: mistake.line, message: mistake.message })
    none
  }
}

fn Reader.read_table(edit self, source: Source, box: Box, batches: Sheet) {
  claim if @problems.is_empty() {
    source.sheet(box) returns sheet and @has_taken_in(old self, sheet, sheet.rows, box)
  }

  if @open(source, box, batches) is some(sheet) { @read_rows(sheet, box) }
}

fn Reader.read_rows(edit self, sheet: Sheet, box: Box) {
  claim if @problems.is_empty() { @has_taken_in(old self, sheet, sheet.rows, box) }

  // A correction keeps the district and the kind of the one before it, so they go in time order.
  rows = if box == :corrections {
    sheet.rows.sorted_by(row => clock.read_stamp(sheet.cell(row, :time))?.time else 0)
  } else {
    sheet.rows
  }

  for i, row in rows {
    invariant if @problems.is_empty() { @has_taken_in(old self, sheet, rows[..i], box) }

    @read_row(sheet, row, box) catch mistake {
      @problems.push(Problem { box, line: mistake.line, message: mistake.message })
    }
  }
}

fn Reader.read_row(edit self, sheet: Sheet, row: Row, box: Box) {
  claim if succeeds { @has_added(old self, sheet, row, box) }

  check_row(sheet, row, box)
  match box {
    :batches => @read_batch(sheet, row)
    :corrections => @read_correction(sheet, row)
    :expected => @read_estimate(sheet, row)
  }
}

fn Reader.count(self) -> Count {
  claim result.candidates == @candidates and result.reports.size == @reports.size
  claim identical(result.batches, @register.batches)
  claim are_distinct(result.districts.map(it => it.name))
  claim every sheet: Sheet {
    every row: Row {
      every box: Box {
        if @holds_report(sheet, row, box) { has_report(result, sheet, row, box) }
      }
    }
  }

  claim every sheet: Sheet {
    every row: Row {
      if @holds_estimate(sheet, row) { has_estimate(result, sheet, row) }
    }
  }

  Count {
    candidates: @candidates,
    districts: List.filled_by(@districts.spellings.size, i => District {
      name: @districts.spellings[i],
      estimates: (@estimates.get(i) else []).sorted_by(estimate => estimate.since),
    }),
    kinds: @kinds.spellings,
    batches: @register.batches,
    // The sort is stable, so a correction stays after an original that has the same time.
    reports: @reports.sorted_by(report => report.time),
    has_dates: @has_dates == true,
  }
}
