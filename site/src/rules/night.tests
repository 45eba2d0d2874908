import ./count { Estimate }
import ./samples { Draw, Few, count_of, report, reports_from }

fn night_with(reports: [count.Report], north: List<Estimate>) -> Night {
  Night(count_of(reports, north, [Estimate { ballots: 0 }]))
}

test "a correction can withdraw a call, and the marker is the call that lasts" {
  night = night_with(
    [
      report(10, 0, [70, 10, 0]),
      report(20, 0, [35, 45, 0]),
      report(30, 1, [0, 15, 0]),
      report(40, 2, [5, 0, 0]),
    ],
    [Estimate { ballots: 100 }],
  )

  expect night.moments.map(it => it.time) == [0, 10, 20, 30, 40]
  expect night.turns() == [
    Turn { moment: 1, event: :out_of_reach(0) },
    Turn { moment: 2, event: :call_withdrawn(0) },
    Turn { moment: 2, event: :takes_lead(1) },
    Turn { moment: 3, event: :out_of_reach(1) },
  ]

  expect night.decided_at() == 3 and night.top_two() == Pair { upper: 1, lower: 0 }
}

test "a raised estimate withdraws a call, at a moment of its own" {
  night = night_with(
    [report(10, 0, [70, 10, 0])],
    [Estimate { ballots: 100 }, Estimate { since: 15, ballots: 140 }],
  )

  expect night.moments.map(it => it.outstanding) == [100, 20, 60]
  expect night.turns().last() == Turn { moment: 2, event: :call_withdrawn(0) }
  expect night.decided_at() is none
}

test "a batch that's corrected in the same second never makes a call" {
  night =
    night_with([report(10, 0, [80, 0, 0]), report(10, 0, [8, 0, 0])], [Estimate { ballots: 100 }])
  expect night.moments.size == 2 and night.turns().is_empty()
}

test "a tie changes the lead only if somebody else comes out of it ahead" {
  steps: List<List<count.Ballots>> = [[1, 0, 0], [0, 1, 0], [1, 0, 0], [0, 0, 2], [0, 0, 1]]
  night = night_with(List.filled_by(5, i => report(i + 1, i, steps[i])), [])
  expect night.turns() == [Turn { moment: 5, event: :takes_lead(2) }]
}

test "nothing changes between moments, and the turns follow the calls" (
  draws: List<Draw>,
  estimates: List<(Few, Few?)>,
) {
  north = estimates
    .sorted_by(it => it.0)
    .map(((since, tens)) => Estimate { since: since * 2, ballots: tens.map(n => n * 10) })

  night = night_with(reports_from(draws.map(draw => Draw { ..draw, district: 0 })), north)
  for time in -2..=12 {
    moment = night.moment_at(time)
    standing = standing_at(night.ledger, time)
    expect standing == Standing { ..night.moments[moment], time }

    var called: Size? = none
    for turn in night.turns().filter(turn => turn.moment <= moment) {
      match turn.event {
        :out_of_reach(candidate) => called = candidate
        :call_withdrawn(_) => called = none
        :takes_lead(_) => {}
      }
    }

    expect called == standing.uncatchable()
  }
}
