import ../rules/count { Estimate }
import ../rules/samples { count_of, report }

// Ash's margin over Birch is 0 at the opening, 20 at 100 and -5 at 200. The scale is then -9 to 24,
// which puts those at heights 72.73, 12.12 and 87.88.
fn plot_of(axis: Axis, north: List<Estimate>, to: F64) -> Plot {
  reports = [report(100, 0, [20, 0, 0]), report(200, 1, [0, 25, 5])]
  night = Night(count_of(reports, north, [Estimate { ballots: 0 }]))
  Plot(night, Track(night, axis), Pair { upper: 0, lower: 1 }, Span { from: 0.0, to })
}

test "by the clock, the margin holds until each report" {
  expect plot_of(:clock, [], 200.0).line
    == "M0.00,72.73 50.00,72.73 50.00,12.12 100.00,12.12 100.00,87.88"
}

test "by ballots, each batch is as wide as its ballots" {
  expect plot_of(:ballots, [], 50.0).line == "M0.00,72.73 40.00,12.12 100.00,87.88"
}

test "there's no zone beyond reach while the outstanding ballots are unknown" {
  expect plot_of(:clock, [], 200.0).upper_zone == ""

  // 20 ballots are outstanding from 100, until the second batch passes the estimate at 200.
  plot = plot_of(:clock, [Estimate { since: 100, ballots: 40 }], 400.0)
  expect plot.upper_zone == "M25.00,12.12 50.00,12.12 50.00,-10.00 25.00,-10.00Z"
  expect plot.lower_zone == "M25.00,133.33 50.00,133.33 50.00,110.00 25.00,110.00Z"
}
