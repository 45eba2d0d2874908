import ../rules/samples { count_of, report }

fn spans(track: Track) -> List<(F64, F64)> { track.slots.map(slot => (slot.from, slot.to)) }

fn doubled_batch() -> Night {
  Night(count_of([
    report(600, 0, [40, 0, 0]),
    report(600, 1, [10, 0, 0]),
    report(660, 0, [20, 0, 0]),
    report(700, 1, [0, 10, 0]),
  ]))
}

test "batches of the same minute sit side by side" {
  expect spans(Track(doubled_batch(), :clock))
    == [(420.0, 510.0), (510.0, 600.0), (600.0, 660.0), (660.0, 700.0)]
}

test "by ballots, a correction that takes ballots away steps back" {
  track = Track(doubled_batch(), :ballots)
  expect track.places == [0.0, 50.0, 30.0, 30.0] and track.whole.to > 50.0
  expect spans(track) == [(0.0, 40.0), (40.0, 50.0), (30.0, 50.0), (30.0, 30.0)]
  expect track.nearest_moment(33.0) == 3 and track.nearest_moment(45.0) == 1
  expect track.moments_across(Span { from: 5.0, to: 10.0 }) == (0, 1)
  expect track.moments_across(Span { from: 35.0, to: 40.0 }) == (0, 2)
}
