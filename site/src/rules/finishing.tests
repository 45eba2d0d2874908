import ./count { Estimate }
import ./ledger { Ledger }
import ./samples { count_of, report }

// North has counted 100 ballots of the first kind.
fn north_has_finished(estimates: List<Estimate>) -> Bool {
  has_finished(Ledger(count_of([report(10, 0, [60, 40, 0])], estimates)).backlog, 0, 30)
}

fn left(ballots: Int, kind: Size? = none) -> Estimate {
  Estimate { since: 20, ballots, is_left: true, kind }
}

test "a district finishes by saying so, as a whole or of every kind" {
  expect north_has_finished([left(0)])
  expect north_has_finished([left(0, kind: 0), left(0, kind: 1)])
  expect not north_has_finished([left(0, kind: 0)])
  expect not north_has_finished([left(0, kind: 0), left(1, kind: 1)])
}

test "reaching a total isn't finishing, and nor is a whole row that a later one contradicts" {
  expect not north_has_finished([Estimate { ballots: 100 }])
  expect not north_has_finished([Estimate { ballots: 100, kind: 0 }, left(0, kind: 1)])
  expect not north_has_finished([left(0), Estimate { ..left(5, kind: 1), since: 25 }])
}
