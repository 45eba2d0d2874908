// The window is the part of a track that's in view. These functions keep it on the track.
import ./track { Span, Track }

// At the deepest zoom, the smallest batch takes up a third of the chart.
pub fn narrowest(track: Track) -> F64 {
  smallest = track.slots.map(slot => slot.width()).filter(width => width > 0.0).min()
  min((smallest else 1.0) * 3.0, track.whole.width())
}

// The nearest window to the one that's wanted.
pub fn confine(wanted: Span, track: Track) -> Span {
  if wanted.width() >= track.whole.width() { return track.whole }
  width = max(wanted.width(), narrowest(track))
  from = max(min(wanted.middle() - width / 2.0, track.whole.to - width), track.whole.from)
  Span { from, to: from + width }
}

// Magnifies by `scale`, and moves what was `before` percent of the way across to `after` percent.
pub fn follow(window: Span, track: Track, before: F64, after: F64, scale: F64) -> Span {
  width = (window.width() / scale).clamp(narrowest(track), track.whole.width())
  from = window.place_at(before) - width * after / 100.0
  confine(Span { from, to: from + width }, track)
}

// A window that shows a span with some room on each side.
pub fn around(span: Span, track: Track) -> Span {
  room = max(span.width() * 0.15, track.whole.width() * 0.02)
  confine(Span { from: span.from - room, to: span.to + room }, track)
}
