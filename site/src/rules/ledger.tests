import ./samples { Draw, count_of, figures_at, report, reports_from }

test "a correction replaces its original from its own time on, and not before" {
  ledger = Ledger(count_of([
    report(10, 0, [70, 30, 0], blank: 2),
    report(20, 1, [5, 6, 7], district: 1),
    report(30, 0, [30, 70, 0]),
    report(40, 0, [31, 69, 0], district: 1),
  ]))

  expect ledger.tally_at(9) == Tally { votes: [0, 0, 0], counted: [0, 0] }
  expect ledger.tally_at(10) == Tally { votes: [70, 30, 0], counted: [102, 0] }
  expect ledger.tally_at(29) == Tally { votes: [75, 36, 7], counted: [102, 18] }
  expect ledger.tally_at(30) == Tally { votes: [35, 76, 7], counted: [100, 18] }
  expect ledger.tally_at(Int.max_value()) == Tally { votes: [36, 75, 7], counted: [0, 118] }
}

expect Ledger(count_of([])).tally_at(0) == Tally { votes: [0, 0, 0], counted: [0, 0] }

test "the running totals match a clerk's at every moment" (draws: List<Draw>) {
  ledger = Ledger(count_of(reports_from(draws)))
  for time in -1..=6 {
    latest = figures_at(ledger.count, time)
    tally = ledger.tally_at(time)
    for i in 0..3 { expect tally.votes[i] == latest.sum(it => it.votes[i]) }
    for i in 0..2 {
      local = latest.filter(it => it.district == i)
      expect tally.counted[i] == local.sum(it => it.ballots)
    }
  }
}
