// What a reader holds partway through. Its claims use these to reach those in readings.stet.
part of reader

spec fn Reader.holds_report(self, sheet: Sheet, row: Row, box: Box) -> Bool {
  any report in @reports {
    has_figures_of(report, @candidates, sheet, row)
      and has_batch_of(report, @register.batches, sheet, row, box)
      and is_named(@districts.spellings, report.district, sheet.cell(row, :district))
      and is_named(@kinds.spellings, report.kind, sheet.cell(row, :kind))
  }
}

spec fn Reader.holds_estimate(self, sheet: Sheet, row: Row) -> Bool {
  any district, name in @districts.spellings {
    key_of(name) == key_of(sheet.cell(row, :district))
      and @estimates.get(district) is some(estimates)
      and any estimate in estimates {
        is_estimate_of(estimate, sheet, row)
          and has_kind_of(estimate, @kinds.spellings, sheet.cell(row, :kind))
      }
  }
}

spec fn Reader.holds(self, sheet: Sheet, row: Row, box: Box) -> Bool {
  if box == :expected { @holds_estimate(sheet, row) } else { @holds_report(sheet, row, box) }
}

// Nothing that had been read has been changed.
spec fn Reader.keeps(self, before: Reader) -> Bool {
  identical(@problems, before.problems)
    and identical(@candidates, before.candidates)
    and before.reports.is_prefix_of(@reports)
    and @register.keeps(before.register)
    and before.districts.spellings.is_prefix_of(@districts.spellings)
    and before.kinds.spellings.is_prefix_of(@kinds.spellings)
    and every district, earlier in before.estimates {
      @estimates.get(district) is some(estimates) and earlier.is_prefix_of(estimates)
    }
}

spec fn Reader.has_added(self, before: Reader, sheet: Sheet, row: Row, box: Box) -> Bool {
  @keeps(before)
    and @holds(sheet, row, box)
    and @reports.size == before.reports.size + (if box == :expected { 0 } else { 1 })
    and @has_registered(before, box, 1)
}

spec fn Reader.has_taken_in(self, before: Reader, sheet: Sheet, rows: [Row], box: Box) -> Bool {
  @keeps(before)
    and (every row in rows { @holds(sheet, row, box) })
    and @reports.size == before.reports.size + (if box == :expected { 0 } else { rows.size })
    and @has_registered(before, box, rows.size)
}

// Each row of batches is a new batch, and no other row touches them.
spec fn Reader.has_registered(self, before: Reader, box: Box, rows: Size) -> Bool {
  if box == :batches {
    @register.batches.size == before.register.batches.size + rows
  } else {
    identical(@register, before.register)
  }
}
