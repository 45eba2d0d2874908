// Round numbers and round times to label an axis with.
import ../clock { day, hour, minute }
import ./track { Span }

const clock_steps: List<Int> = [
  1, 5, 15, 30, minute, 2 * minute, 5 * minute, 10 * minute, 15 * minute, 30 * minute,
  hour, 2 * hour, 3 * hour, 6 * hour, 12 * hour,
]

// The least of 1, 2, 5, 10, 20, 50 and so on that's at least `least`.
pub fn round_step(least: F64) -> Int {
  var power = 1
  loop {
    for factor in [1, 2, 5] {
      if F64(factor * power) >= least { return factor * power }
    }

    power *= 10
  }
}

pub fn clock_step(least: F64) -> Int {
  clock_steps.first_where(step => F64(step) >= least) else round_step(least / F64(day)) * day
}

pub fn multiples_in(span: Span, step: Int) -> List<Int> {
  first = (span.from / F64(step)).ceil().to_int() else panic("a span is finite")
  last = (span.to / F64(step)).floor().to_int() else panic("a span is finite")
  List.filled_by(max(last - first + 1, 0), i => (first + i) * step)
}

expect [0.2, 1.5, 20.0, 21.0, 501.0].map(round_step) == [1, 2, 20, 50, 1000]
expect [200.0, 3000.0, 100_000.0].map(clock_step) == [5 * minute, hour, 2 * day]
expect multiples_in(Span { from: -25.0, to: 20.0 }, 10) == [-20, -10, 0, 10, 20]
expect multiples_in(Span { from: 1.0, to: 9.0 }, 10) == []
