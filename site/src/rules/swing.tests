import ./samples { Draw, Few, count_of, figures_at, report, reports_from }

const ash_over_birch = Pair { upper: 0, lower: 1 }

test "a swing has what came after the first time, up to and including the second" {
  ledger = Ledger(count_of([
    report(10, 0, [50, 10, 3]),
    report(20, 1, [1, 8, 90], district: 1),
    report(30, 2, [4, 2, 0], district: 1, kind: 1),
    report(40, 3, [9, 0, 0]),
  ]))

  swing = swing_between(ledger, ash_over_birch, 10, 30)
  expect swing == Swing { rows: [[0, 0], [-7, 2]] }
  expect (swing.net(), swing.in_district(1), swing.in_kind(0)) == (-5, -5, -7)
  expect swing_between(ledger, ash_over_birch, 20, 20).net() == 0
}

test "a batch that's refiled leaves one cell and enters another" {
  ledger = Ledger(count_of([report(10, 0, [50, 10, 0]), report(20, 0, [50, 11, 0], 1, kind: 1)]))
  expect swing_between(ledger, ash_over_birch, 10, 20) == Swing { rows: [[-40, 0], [0, 39]] }
}

test "the kinds of ballot add up to the change in a clerk's margin" (
  draws: List<Draw>,
  from: Few,
  length: Few,
) {
  ledger = Ledger(count_of(reports_from(draws)))
  swing = swing_between(ledger, Pair { upper: 2, lower: 0 }, from, from + length)
  for kind in 0..2 {
    margins = [from, from + length].map(time => {
      figures_at(ledger.count, time)
        .filter(it => it.kind == kind)
        .sum(it => it.votes[2] - it.votes[0])
    })

    expect swing.in_kind(kind) == margins[1] - margins[0]
  }
}
