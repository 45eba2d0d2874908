import ./count { District }
import ./ledger { Ledger }
import ./samples { Draw, Said, count_of, estimates_from, figures_at, report, reports_from }

// At 15, North says that it has 50 left. It had counted 100 by then, and counts 30 more at 20.
fn left_after(correction: Report) -> List<Int?> {
  backlog = Ledger(
    count_of(
      [report(10, 0, [60, 40, 0]), report(20, 1, [20, 5, 0], blank: 5), correction],
      [Estimate { since: 15, ballots: 50, is_left: true }],
      [Estimate { since: 15, ballots: 0, is_left: true }],
    )
  ).backlog

  [backlog.outstanding_in(0, 30), backlog.outstanding_in(1, 30)]
}

test "a batch counts against what's left by what it has gained since, wherever it's now filed" {
  expect left_after(report(30, 0, [40, 60, 0])) == [20, 0]
  expect left_after(report(30, 0, [60, 40, 0], district: 1)) == [20, 0]
  expect left_after(report(30, 0, [60, 30, 0], district: 1)) == [20, 10]
  expect left_after(report(30, 0, [0, 0, 0])) == [120, 0]
  expect left_after(report(30, 0, [60, 60, 0])) == [0, 0]
  expect left_after(report(30, 0, [60, 61, 0])) == [none, 0]
  expect left_after(report(30, 1, [20, 10, 0], district: 1)) == [50, none]
}

// The slow model: a clerk compares each batch's figures with those that stood at the row's time.
fn clerks_remainder(count: Count, district: Size, row: Estimate, time: Time) -> Int? {
  var left: Int = try row.ballots
  for figures in figures_at(count, time) {
    if figures.district != district { continue }
    if row.kind is some(kind) and figures.kind != kind { continue }
    left -= figures.ballots
    if row.is_left {
      left += figures_at(count, row.since)
        .filter(it => it.batch == figures.batch)
        .sum(it => it.ballots)
    }
  }

  if left < 0 { none } else { left }
}

// The clerk pins up each row as it comes, and clears the board for one that has no type.
fn clerks_number(count: Count, district: Size, time: Time) -> Int? {
  var whole: Int? = none, has_whole = false, typed = Map<Int, Int?>()
  for row in count.districts[district].estimates.filter(it => it.since <= time) {
    left = clerks_remainder(count, district, row, time)
    if row.kind is some(kind) {
      typed[kind] = left
    } else {
      whole = left
      has_whole = true
      typed.clear()
    }
  }

  var sum = 0
  for _, left in typed { sum += try left }
  is_covered = typed.size == count.kinds.size and (typed.size >= 2 or not has_whole)
  if is_covered { sum } else if sum > (try whole) { none } else { whole }
}

fn with_one_kind(count: Count) -> Count {
  Count {
    ..count,
    kinds: ["Polling day"],
    districts: count.districts.map(district => District {
      ..district,
      estimates: district.estimates.map(it => Estimate { ..it, kind: it.kind.map(_ => 0) }),
    }),
    reports: count.reports.map(report => Report { ..report, kind: 0 }),
  }
}

test "what a district has left matches a clerk's at every time" (
  draws: List<Draw>,
  north: List<Said>,
  south: List<Said>,
) {
  drawn = count_of(reports_from(draws), estimates_from(north), estimates_from(south))
  for count in [drawn, with_one_kind(drawn)] {
    backlog = Ledger(count).backlog
    for time in -1..=6 {
      for district in 0..2 {
        expect backlog.outstanding_in(district, time) == clerks_number(count, district, time)
      }
    }
  }
}
