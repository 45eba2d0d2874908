// How a margin moved between two times, split by district and by kind of ballot.
import ./count { Count, Measure, Pair, Report, Time }
import ./entries { Entry }
import ./ledger { Ledger, changes_add_up, sum_of_changes }

// There's a row for each district, with a cell for each kind of ballot. A cell is positive if those
// ballots moved the margin toward the pair's upper candidate.
pub data Swing { rows: List<List<Int>> }

pub fn Swing.net(self) -> Int {
  claim result == sum_of_cells(self)

  @rows.sum(row => row.sum())
}

pub fn Swing.in_district(self, district: Size) -> Int {
  claim result == sum_of_row(self, district)

  @rows[district].sum()
}

pub fn Swing.in_kind(self, kind: Size) -> Int {
  claim result == sum_of_column(self, kind)

  @rows.sum(row => row[kind])
}

// The entries that came in after `from`, up to and including `to`.
pub fn entries_between(ledger: Ledger, from: Time, to: Time) -> [Entry] {
  require from <= to
  claim identical(result, ledger.entries.filter(entry => from < entry.report.time <= to))

  spec entries = ledger.entries
  (first, end) = (ledger.reported_by(from), ledger.reported_by(to))

  // The entries are in time order, so the wanted ones are all together.
  prove every i, entry in entries { (from < entry.report.time <= to) == (first <= i < end) }
  prove entries[..first].filter(entry => from < entry.report.time <= to).is_empty()
  prove entries[end..].filter(entry => from < entry.report.time <= to).is_empty()
  prove identical(
    entries[first..end].filter(entry => from < entry.report.time <= to),
    entries[first..end],
  )
  ledger.entries[first..end]
}

pub fn swing_between(ledger: Ledger, pair: Pair, from: Time, to: Time) -> Swing {
  require from <= to
  spec count = ledger.count
  claim has_shape_of(result, count)
  claim every district, row in result.rows {
    every kind, cell in row {
      cell == moved(count, :margin_in(pair, district, kind), from, to)
    }
  }

  // A row's total is the change in that district's whole margin, and a column's in that kind's.
  claim every district in 0..count.districts.size {
    sum_of_row(result, district) == moved(count, :margin_in(pair, district, none), from, to)
  }

  claim every kind in 0..count.kinds.size {
    sum_of_column(result, kind) == moved(count, :margin_in(pair, none, kind), from, to)
  }

  // No vote is lost or counted twice in the split.
  claim sum_of_cells(result)
    == moved(count, :votes(pair.upper), from, to) - moved(count, :votes(pair.lower), from, to)

  entries = entries_between(ledger, from, to)
  prove every measure: Measure {
    sum_of_changes(entries, measure) == moved(count, measure, from, to)
  } by {
    changes_between_add_up(ledger, measure, from, to)
  }

  split(ledger.count, entries, pair)
}

fn split(count: Count, entries: [Entry], pair: Pair) -> Swing {
  claim has_shape_of(result, count) and is_split_of(result, entries, pair)
  claim has_subtotals_of(result, count, entries, pair)

  var swing = Swing { rows: List.filled(count.districts.size, List.filled(count.kinds.size, 0)) }
  for n, entry in entries {
    invariant has_shape_of(swing, count) and is_split_of(swing, entries[..n], pair)
    invariant has_subtotals_of(swing, count, entries[..n], pair)

    // A correction may move a batch to another district or kind, so its two sides go in apart.
    if entry.replaced is some(replaced) { swing.add(replaced, -replaced.amount(:margin(pair))) }
    swing.add(entry.report, entry.report.amount(:margin(pair)))
  }

  swing
}

fn Swing.add(edit self, report: Report, votes: Int) {
  claim sum_of_cells(self) == sum_of_cells(old self) + votes
  claim every district: Size {
    sum_of_row(self, district)
      == sum_of_row(old self, district) + (if district == report.district { votes } else { 0 })
  }

  claim every kind: Size {
    sum_of_column(self, kind)
      == sum_of_column(old self, kind) + (if kind == report.kind { votes } else { 0 })
  }

  claim @rows.size == old @rows.size
  claim every district, row in @rows {
    row.size == (old @rows)[district].size and every kind, cell in row {
      cell
        == (old @rows)[district][kind]
          + (if district == report.district and kind == report.kind { votes } else { 0 })
    }
  }

  @rows[report.district][report.kind] += votes
}

spec fn sum_of_cells(swing: Swing) -> Int { swing.rows.sum(row => row.sum()) }

spec fn sum_of_row(swing: Swing, district: Size) -> Int {
  if district < swing.rows.size { swing.rows[district].sum() } else { 0 }
}

spec fn sum_of_column(swing: Swing, kind: Size) -> Int {
  swing.rows.sum(row => if kind < row.size { row[kind] } else { 0 })
}

spec fn moved(count: Count, measure: Measure, from: Time, to: Time) -> Int {
  count.total(measure, to) - count.total(measure, from)
}

spec fn has_shape_of(swing: Swing, count: Count) -> Bool {
  swing.rows.size == count.districts.size and swing.rows.all(row => row.size == count.kinds.size)
}

spec fn is_split_of(swing: Swing, entries: [Entry], pair: Pair) -> Bool {
  sum_of_cells(swing)
      == sum_of_changes(entries, :votes(pair.upper)) - sum_of_changes(entries, :votes(pair.lower))
    and every district, row in swing.rows {
      every kind, cell in row {
        cell == sum_of_changes(entries, :margin_in(pair, district, kind))
      }
    }
}

spec fn has_subtotals_of(swing: Swing, count: Count, entries: [Entry], pair: Pair) -> Bool {
  (every district in 0..count.districts.size {
    sum_of_row(swing, district) == sum_of_changes(entries, :margin_in(pair, district, none))
  })
    and every kind in 0..count.kinds.size {
      sum_of_column(swing, kind) == sum_of_changes(entries, :margin_in(pair, none, kind))
    }
}

proof fn changes_between_add_up(ledger: Ledger, measure: Measure, from: Time, to: Time) {
  require from <= to
  claim sum_of_changes(entries_between(ledger, from, to), measure)
    == moved(ledger.count, measure, from, to)

  changes_add_up(ledger, measure, from)

  // The entries between are those up to `to`, less those up to `from`.
  changes_add_up(ledger, measure, to)
}
