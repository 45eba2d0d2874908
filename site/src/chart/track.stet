// The night laid out along one of the two axes, in that axis's own units: seconds or ballots.
import ../clock
import ../rules/night { Night }
import ../rules/standing { Standing }

pub table Axis | label: Str {
  clock        | "Clock time"
  ballots      | "Ballots counted"
}

pub fn Axis.place_of(self, moment: Standing) -> Int {
  if self == :clock { moment.time } else { moment.counted }
}

pub data Span { from: F64, to: F64 }

pub fn Span.width(self) -> F64 { @to - @from }

pub fn Span.middle(self) -> F64 { (@from + @to) / 2.0 }

// The span between two places, whichever comes first.
pub fn between(a: F64, b: F64) -> Span { Span { from: min(a, b), to: max(a, b) } }

pub fn Span.meets(self, other: Span) -> Bool { @from <= other.to and other.from <= @to }

pub fn Span.distance_to(self, place: F64) -> F64 { max(max(@from - place, place - @to), 0.0) }

// How far along the span a place is, where 0 is its start and 100 its end.
pub fn Span.percent(self, place: F64) -> F64 { 100.0 * (place - @from) / @width() }

pub fn Span.place_at(self, percent: F64) -> F64 { @from + @width() * percent / 100.0 }

pub data Track {
  axis: Axis,
  whole: Span,
  // Where each moment is. By ballots these can go backward, since a correction can take some away.
  places: List<F64>,
  // The room for each of the ledger's entries. A moment's entries sit side by side just before it.
  slots: List<Span>,
}

const widest_clock_slot = F64(3 * clock.minute)

pub fn Track.new(night: Night, axis: Axis) -> Track {
  claim result.places.size == night.moments.size and result.axis == axis

  // No report is left without a bar.
  claim result.slots.size == night.ledger.entries.size

  places = night.moments.map(moment => F64(axis.place_of(moment)))
  slots = if axis == :clock { slots_by_clock(night) } else { slots_by_ballots(night) }

  // By ballots, a moment's batches go past its place if a correction then takes some away.
  ends = places + slots.map(slot => slot.to)
  furthest = ends.max() else panic("a night has an opening moment")
  length = max(furthest - places[0], 1.0)

  // The margin on the right keeps the last moment clear of the frame.
  whole = Span { from: places[0], to: places[0] + length * 1.03 }
  Track { axis, whole, places, slots }
}

fn slots_by_clock(night: Night) -> List<Span> {
  claim result.size == night.ledger.entries.size

  var slots = List<Span>()
  for i in 1..night.moments.size {
    invariant slots.size == night.ledger.reported_by(night.moments[i - 1].time)

    (before, now) = (night.moments[i - 1].time, night.moments[i].time)
    entries = night.ledger.reported_by(now) - night.ledger.reported_by(before)
    room = min(F64(now - before), widest_clock_slot)
    for n in 0..entries {
      from = F64(now) - room + room * F64(n) / F64(entries)
      slots.push(Span { from, to: from + room / F64(entries) })
    }
  }

  slots
}

fn slots_by_ballots(night: Night) -> List<Span> {
  var slots = List<Span>(), counted = 0
  for entry in night.ledger.entries {
    after = counted + entry.added_ballots()
    slots.push(between(F64(counted), F64(after)))
    counted = after
  }

  slots
}

// The first and last moments that it takes to draw the line right across a window.
pub fn Track.moments_across(self, window: Span) -> (Size, Size) {
  var first: Size? = none, last = @places.size - 1
  for i in 1..@places.size {
    if between(@places[i - 1], @places[i]).meets(window) {
      first = first else i - 1
      last = i
    }
  }

  (first else last, last)
}

// Where several moments share the nearest place, this is the latest of them.
pub fn Track.nearest_moment(self, place: F64) -> Size {
  var nearest = 0
  for i, other in @places {
    if (other - place).abs() <= (@places[nearest] - place).abs() { nearest = i }
  }

  nearest
}

// The entry in the window that's nearest to a place. A narrow one is given some reach, so that a
// correction with no width can be picked from between two wide batches.
pub fn Track.nearest_entry(self, place: F64, window: Span) -> Size? {
  reach = window.width() * 0.002
  in_view = List.filled_by(@slots.size, i => i).filter(i => @slots[i].meets(window))
  try in_view.min_by(i => (max(@slots[i].distance_to(place), reach), @slots[i].width()))
}
