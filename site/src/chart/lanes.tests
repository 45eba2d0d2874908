import ../rules/count { Estimate }
import ../rules/samples { Evening, Few, count_of, report }
import ../rules/standing { Reach }
import ./track { Axis }

// Ash's batch of 80 is called at 200, and then turns out to have been a batch of 20.
fn overcounted() -> Night {
  reports = [report(200, 0, [80, 0, 0]), report(400, 0, [20, 0, 0]), report(600, 1, [0, 30, 0])]
  Night(count_of(reports, [Estimate { since: 100, ballots: 100 }], [Estimate { ballots: 0 }]))
}

fn described(bands: [Band]) -> List<(Size?, Reach, F64, F64)> {
  bands.map(band => (band.spell.leader, band.spell.reach, band.span.from, band.span.to))
}

test "a band lasts until the leader or their reach changes, and is cut to the window" {
  night = overcounted()
  expect described(bands_in(night, Track(night, :clock), Span { from: 0.0, to: 500.0 })) == [
    (none, :unknown, 0.0, 20.0),
    (none, :within, 20.0, 40.0),
    (0, :beyond, 40.0, 80.0),
    (0, :within, 80.0, 100.0),
  ]
}

test "by ballots, a call on ballots that were taken away doesn't stay on the lane" {
  night = overcounted()
  expect described(bands_in(night, Track(night, :ballots), Span { from: 0.0, to: 80.0 }))
    == [(none, :within, 0.0, 25.0), (0, :within, 25.0, 62.5), (1, :within, 62.5, 100.0)]
}

test "in any window, each place is under one band, which is that of its own spell" (
  evening: Evening,
  axis: Axis,
  start: Few,
  width: Few,
) {
  night = Night(evening.count())
  track = Track(night, axis)
  window = Span { from: F64(start), to: F64(start + 1 + 3 * width) }
  bands = bands_in(night, track, window)
  for band in bands { expect 0.0 <= band.span.from < band.span.to <= 100.0 }
  for place in start..start + 1 + 3 * width {
    if not (track.whole.from <= F64(place) <= track.whole.to - 1.0) { continue }
    x = 100.0 * (F64(place - start) + 0.5) / F64(1 + 3 * width)
    spell = spells_of(night, axis).last_where(spell => spell.from <= place)
    over = bands.filter(band => band.span.from < x < band.span.to)
    expect over.size == 1 and over[0].spell == spell
  }
}

test "a correction's bar is the difference that it made, and the tallest in view fills the lane" {
  night = overcounted()
  bars = bars_in(
    night,
    Track(night, :clock),
    Pair { upper: 0, lower: 1 },
    Span { from: 240.0, to: 600.0 },
  )
  expect bars.map(bar => (bar.entry, bar.net, bar.is_correction))
    == [(1, -60, true), (2, -30, false)]
  expect outline(bars) == "M-2.56,50V96.00H41.44V50ZM53.00,50V73.00H97.00V50Z"
}

fn bars_seen(night: Night, track: Track, window: Span) -> List<Size> {
  bars = bars_in(night, track, Pair { upper: 0, lower: 1 }, window)
  bars.filter(bar => bar.span.meets(Span { from: 0.0, to: 100.0 })).map(bar => bar.entry)
}

test "by ballots, batches have bars though a correction in the same minute takes more away" {
  night = Night(count_of([
    report(0, 0, [600, 400, 0]),
    report(60, 1, [10, 90, 0]),
    report(60, 2, [30, 70, 0]),
    report(60, 0, [300, 200, 0]),
  ]))

  track = Track(night, :ballots)
  expect bars_seen(night, track, track.whole) == [0, 1, 2, 3]
}

test "a small batch's large neighbors still have bars when it's magnified" {
  night = Night(count_of([
    report(0, 0, [600, 400, 0]),
    report(60, 1, [1, 0, 0]),
    report(120, 2, [300, 700, 0]),
  ]))

  expect bars_seen(night, Track(night, :ballots), Span { from: 999.0, to: 1002.0 }) == [0, 1, 2]
}

test "every report has a bar in the whole night, and wherever its own stretch is magnified" (
  evening: Evening,
  axis: Axis,
) {
  night = Night(evening.count())
  track = Track(night, axis)
  expect bars_seen(night, track, track.whole).size == night.ledger.entries.size
  for i, slot in track.slots {
    if slot.width() == 0.0 { continue }
    for percent in [0.0, 50.0, 99.0] {
      window = Span { from: slot.place_at(percent), to: slot.place_at(percent + 1.0) }
      expect window.to <= track.whole.to and bars_seen(night, track, window).has(i)
    }
  }
}
