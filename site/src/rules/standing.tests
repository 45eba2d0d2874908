import ./count { Estimate }
import ./samples { count_of, report }

// Ash leads Cedar by 30, with 100 ballots counted in the North and none in the South.
fn standing_with(north: List<Estimate>, south: List<Estimate>, time: Time = 10) -> Standing {
  standing_at(Ledger(count_of([report(10, 0, [60, 5, 30], blank: 5)], north, south)), time)
}

fn expects(ballots: Int) -> List<Estimate> { [Estimate { ballots }] }

test "a lead has to exceed the outstanding ballots, since a tie would catch it" {
  level = standing_with(expects(110), expects(20))
  expect level.lead == Lead { leader: 0, votes: 30 } and level.outstanding == 30
  expect level.counted == 100 and level.uncatchable() is none
  expect standing_with(expects(110), expects(19)).uncatchable() == 0
}

test "one district with no estimate makes the number unknown" {
  expect standing_with(expects(100), expects(0)).uncatchable() == 0
  for south in [List<Estimate>(), [Estimate { ballots: none }]] {
    expect standing_with(expects(100), south).outstanding is none
    expect standing_with(expects(100), south).uncatchable() is none
  }
}

test "a district that passes its estimate doesn't cancel another's uncounted ballots" {
  expect standing_with(expects(99), expects(30)).outstanding is none
  expect standing_with(expects(99), expects(0)).uncatchable() is none
}

test "an estimate holds from its own time until the next one's" {
  south: List<Estimate> = [
    Estimate { since: 20, ballots: 10 },
    Estimate { since: 30, ballots: 500 },
    Estimate { since: 40, ballots: none },
  ]

  outstanding =
    [19, 20, 29, 30, 40].map(time => standing_with(expects(100), south, time).outstanding)
  expect outstanding == [none, 10, 10, 500, none]
}

test "a tie is nobody's lead, even with nothing left to count" {
  tied = standing_at(Ledger(count_of([report(1, 0, [1, 4, 4])], expects(9), expects(0))), 1)
  expect tied.outstanding == 0 and tied.lead is none and tied.uncatchable() is none
}

expect find_lead([1, 9, 3, 7]) == Lead { leader: 1, votes: 2 }
expect find_lead([5, 5, 6]) == Lead { leader: 2, votes: 1 }
