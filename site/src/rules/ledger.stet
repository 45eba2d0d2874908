// Running totals, so that any moment of a count can be looked up without adding it all up again.
import ./backlog { Backlog }
import ./count { Count, Measure, Time, worth }
import ./entries { Entry, are_entries_of, last_of_batch, link_corrections }

// The votes for each candidate, and the ballots that have been counted in each district.
pub data Tally { votes: List<Int>, counted: List<Int> }

pub type Ledger {
  pub readonly count: Count,
  pub readonly entries: List<Entry>,
  pub readonly backlog: Backlog,
  // The tally at position n is the sum of the first n entries.
  tallies: List<Tally>,
}
  claim are_entries_of(@entries, @count.reports)
  claim identical(@backlog.count, @count)
  claim @tallies.size == @entries.size + 1
  claim every n, tally in @tallies { is_sum_of(tally, @entries[..n], @count) }

pub fn Ledger.new(take count: Count) -> Ledger {
  claim identical(result.count, count)

  entries = link_corrections(count)
  var tallies: List<Tally> = [
    Tally {
      votes: List.filled(count.candidates.size, 0),
      counted: List.filled(count.districts.size, 0),
    },
  ]

  for n, entry in entries { tallies.push(tallies[n].after(entry)) }

  Ledger { backlog: Backlog(count, entries), count, entries, tallies }
}

fn Tally.after(self, entry: Entry) -> Tally {
  Tally {
    votes: List.filled_by(@votes.size, i => @votes[i] + entry.change(:votes(i))),
    counted: List.filled_by(@counted.size, i => @counted[i] + entry.change(:ballots_in(i))),
  }
}

// How many of the entries had been reported by a time.
pub fn Ledger.reported_by(self, time: Time) -> Size {
  claim result <= @entries.size
  claim every i, report in @count.reports { (i < result) == (report.time <= time) }

  @count.reports.partition_point(report => report.time <= time)
}

pub fn Ledger.tally_at(self, time: Time) -> Tally {
  claim result.votes.size == @count.candidates.size
  claim result.counted.size == @count.districts.size
  claim every i, votes in result.votes { votes == @count.total(:votes(i), time) }
  claim every i, ballots in result.counted { ballots == @count.total(:ballots_in(i), time) }

  n = @reported_by(time)
  prove every measure: Measure {
    sum_of_changes(@entries[..n], measure) == @count.total(measure, time)
  } by {
    changes_add_up(self, measure, time)
  }

  @tallies[n]
}

// Adding up the changes so far gives the same as adding up the figures that stand.
pub proof fn changes_add_up(ledger: Ledger, measure: Measure, time: Time) {
  spec n = ledger.reported_by(time)
  claim sum_of_changes(ledger.entries[..n], measure) == ledger.count.total(measure, time)

  count = ledger.count
  changes_telescope(count, ledger.entries, measure, n)
  prove every batch in 0..count.batches.size {
    identical(count.standing_report(batch, time), last_of_batch(count.reports[..n], batch))
  }
}

// Each correction takes out just what the batch's previous report put in.
proof fn changes_telescope(count: Count, entries: [Entry], measure: Measure, n: Int) {
  require are_entries_of(entries, count.reports), 0 <= n <= entries.size

  spec batches = range_list(0, count.batches.size)
  claim sum_of_changes(entries[..n], measure)
    == batches.sum(batch => worth(last_of_batch(count.reports[..n], batch), measure))

  if n > 0 {
    changes_telescope(count, entries, measure, n - 1)
    sum_differs_at(
      batches,
      count.reports[n - 1].batch,
      batch => worth(last_of_batch(count.reports[..n], batch), measure),
      batch => worth(last_of_batch(count.reports[..n - 1], batch), measure),
    )
  }
}

pub spec fn sum_of_changes(entries: [Entry], measure: Measure) -> Int {
  entries.sum(entry => entry.change(measure))
}

spec fn is_sum_of(tally: Tally, entries: [Entry], count: Count) -> Bool {
  tally.votes.size == count.candidates.size
    and tally.counted.size == count.districts.size
    and (every i, votes in tally.votes { votes == sum_of_changes(entries, :votes(i)) })
    and (every i, ballots in tally.counted { ballots == sum_of_changes(entries, :ballots_in(i)) })
}
