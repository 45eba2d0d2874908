// Each report beside the one that it replaces. The ledger and the backlog both add these up.
import ./count { Count, Measure, Report, amount_of, worth }

// A report, with the figures that it replaces if it's a correction.
pub data Entry { report: Report, replaced: Report? }

pub fn Entry.is_correction(self) -> Bool { @replaced is not none }

pub fn Entry.touches(self, district: Size) -> Bool {
  @report.district == district or @replaced?.district == district
}

// This is negative for a correction that takes ballots away.
pub fn Entry.added_ballots(self) -> Int { @report.ballots - (@replaced?.ballots else 0) }

// How much this entry moves a total.
pub fn Entry.change(self, measure: Measure) -> Int {
  claim result == worth(@report, measure) - worth(@replaced, measure)

  @report.amount(measure) - amount_of(@replaced, measure)
}

pub fn link_corrections(count: Count) -> List<Entry> {
  claim are_entries_of(result, count.reports)

  var latest: List<Report?> = List.filled(count.batches.size, none)
  var entries = List<Entry>()
  for n, report in count.reports {
    invariant are_entries_of(entries, count.reports[..n])
    invariant every batch, last in latest {
      identical(last, last_of_batch(count.reports[..n], batch))
    }

    entries.push(Entry { report, replaced: replace(edit latest[report.batch], report) })
  }

  entries
}

pub spec fn last_of_batch(reports: [Report], batch: Int) -> Report? {
  reports.last_where(report => report.batch == batch)
}

pub spec fn are_entries_of(entries: [Entry], reports: [Report]) -> Bool {
  entries.size == reports.size and every i, entry in entries {
    identical(entry.report, reports[i])
      and identical(entry.replaced, last_of_batch(reports[..i], reports[i].batch))
  }
}
