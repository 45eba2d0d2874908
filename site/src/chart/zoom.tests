import ./track { Axis }

const sample = Track {
  axis: Axis.ballots,
  whole: Span { from: 0.0, to: 1000.0 },
  places: [0.0, 10.0, 1000.0],
  slots: [
    Span { from: 0.0, to: 10.0 },
    Span { from: 10.0, to: 10.0 },
    Span { from: 10.0, to: 1000.0 },
  ],
}

test "what's under the pointer stays under it, even at the deepest zoom" {
  expect follow(sample.whole, sample, 80.0, 80.0, 4.0) == Span { from: 600.0, to: 850.0 }
  expect follow(sample.whole, sample, 80.0, 80.0, 900.0) == Span { from: 776.0, to: 806.0 }
}

test "a drag stops at the end of the count" {
  window = Span { from: 100.0, to: 300.0 }
  expect follow(window, sample, 50.0, 75.0, 1.0) == Span { from: 50.0, to: 250.0 }
  expect follow(window, sample, 0.0, 100.0, 1.0) == Span { from: 0.0, to: 200.0 }
}

test "no run of gestures loses the chart" (gestures: List<(i8, i8, u8)>) {
  var window = sample.whole
  for (before, after, scale) in gestures {
    window = follow(window, sample, F64(before), F64(after), F64(scale) / 8.0)
    expect window.from >= 0.0 and window.to <= 1000.001 and window.width() >= 29.999
  }
}
