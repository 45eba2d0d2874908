// What it means for a pasted row to be in a count. The reader is proved against these.
import ../clock
import ../rules/count { Batch, Count, Estimate, Report, from_the_start }
import ./box { Box }
import ./headings { Role }
import ./names { key_of }
import ./rows { Row }
import ./sheet { Sheet }
import ./source { Source }

// There's just one report for each row of batches or corrections, and each estimate is there too.
pub spec fn has_every_row(count: Count, source: Source) -> Bool {
  source.sheet(:batches) returns batches
    and source.sheet(:corrections) returns corrections
    and source.sheet(:expected) returns expected
    and count.candidates == batches.headings(:candidate)
    and count.reports.size == batches.rows.size + corrections.rows.size
    and count.batches.size == batches.rows.size
    and (every row in batches.rows { has_report(count, batches, row, :batches) })
    and (every row in corrections.rows { has_report(count, corrections, row, :corrections) })
    and (every row in expected.rows { has_estimate(count, expected, row) })
}

pub spec fn has_report(count: Count, sheet: Sheet, row: Row, box: Box) -> Bool {
  any report in count.reports {
    has_figures_of(report, count.candidates, sheet, row)
      and has_batch_of(report, count.batches, sheet, row, box)
      and is_named(count.districts.map(it => it.name), report.district, sheet.cell(row, :district))
      and is_named(count.kinds, report.kind, sheet.cell(row, :kind))
  }
}

pub spec fn has_estimate(count: Count, sheet: Sheet, row: Row) -> Bool {
  any district in count.districts {
    key_of(district.name) == key_of(sheet.cell(row, :district))
      and any estimate in district.estimates {
        is_estimate_of(estimate, sheet, row)
          and has_kind_of(estimate, count.kinds, sheet.cell(row, :kind))
      }
  }
}

pub spec fn has_figures_of(report: Report, candidates: [Text], sheet: Sheet, row: Row) -> Bool {
  clock.read_stamp(sheet.cell(row, :time))?.time == report.time
    and report.votes.size == candidates.size
    and every i, name in candidates {
      sheet.number(row, name) returns votes and votes == report.votes[i]
    }
}

// A row has its batch's name. It gives that batch's own district too, unless it corrects a batch
// whose name no other has.
pub spec fn has_batch_of(
  report: Report,
  batches: [Batch],
  sheet: Sheet,
  row: Row,
  box: Box,
) -> Bool {
  batches.get(report.batch) is some(batch)
    and key_of(batch.name) == key_of(sheet.cell(row, :batch))
    and if box == :batches or batch.is_shared {
      not sheet.cell(row, :district).is_empty() and report.district == batch.district
    }
}

// No district has two batches of one name, and a batch is marked as shared just when another has
// its name.
pub spec fn are_told_apart(batches: [Batch]) -> Bool {
  every i, batch in batches {
    (every j, other in batches {
      if are_namesakes(batches, i, j) { other.district != batch.district }
    }) and batch.is_shared == any j in 0..batches.size { are_namesakes(batches, i, j) }
  }
}

spec fn are_namesakes(batches: [Batch], i: Size, j: Size) -> Bool {
  i != j and key_of(batches[i].name) == key_of(batches[j].name)
}

pub spec fn are_distinct(names: [Text]) -> Bool {
  every i, name in names {
    every j, other in names { i == j or key_of(name) != key_of(other) }
  }
}

// An empty cell doesn't name anything, so it fits any name.
pub spec fn is_named(names: [Text], position: Size, cell: Str) -> Bool {
  cell.is_empty() or (position < names.size and key_of(names[position]) == key_of(cell))
}

// An estimate covers the whole district just when its row names no kind.
pub spec fn has_kind_of(estimate: Estimate, kinds: [Text], cell: Str) -> Bool {
  if estimate.kind is some(kind) {
    not cell.is_empty() and is_named(kinds, kind, cell)
  } else {
    cell.is_empty()
  }
}

// An estimate has a number only if its row gives that number.
pub spec fn is_estimate_of(estimate: Estimate, sheet: Sheet, row: Row) -> Bool {
  time = sheet.cell(row, :time)
  role = if estimate.is_left {
    Role.left
  } else if sheet.has(:expected) {
    Role.expected
  } else {
    Role.total
  }

  (if time.is_empty() {
    estimate.since == from_the_start
  } else {
    clock.read_stamp(time)?.time == estimate.since
  })
    and estimate.is_left == not sheet.cell(row, :left).is_empty()
    and match estimate.ballots {
      some(0) if estimate.is_left and sheet.cell(row, role).lower_ascii() == "finished" => true
      some(ballots) => sheet.headings(role).first() is some(heading)
        and sheet.number(row, heading) returns given
        and given == ballots
      none => sheet.cell(row, role).lower_ascii() is "" | "?" | "unknown"
    }
}
