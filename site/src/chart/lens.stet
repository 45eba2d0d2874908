// How the open count is being looked at.
import ../desk
import ../hues { hue_of }
import ../rules/count { Pair, Time }
import ./track { Axis, Span, Track, between }
import ./zoom

pub var axis = Axis.clock
var chosen_pair: Pair? = none
var chosen_window: Span? = none

// Another count may be drawn once before start_over has run, so each choice is checked against it.
pub live pair: Pair = match @chosen_pair {
  some(chosen) if max(chosen.upper, chosen.lower) < desk.night.count().candidates.size => chosen
  else => desk.last_change_of_lead?.rivals else desk.night.top_two()
}

pub live track: Track = Track(desk.night, @axis)
pub live window: Span = zoom.confine(@chosen_window else @track.whole, @track)
pub live is_zoomed = @window.width() < @track.whole.width() * 0.999
pub live can_zoom_in = @window.width() > zoom.narrowest(@track) * 1.001

task start_over {
  restart on desk.source

  @chosen_pair = none
  @chosen_window = none
}

// The same part of the night stays in view.
pub fn set_axis(axis: Axis) {
  if axis == @axis { return }
  (first, last) = @track.moments_across(@window)
  was_zoomed = @is_zoomed
  @axis = axis
  @chosen_window = if was_zoomed {
    between(@track.places[first], @track.places[last])
  } else {
    none
  }
}

pub fn follow(before: F64, after: F64, scale: F64) {
  @chosen_window = zoom.follow(@window, @track, before, after, scale)
}

pub fn zoom_by(scale: F64) { follow(50.0, 50.0, scale) }

pub fn show_all() { @chosen_window = none }

pub fn center_on(place: F64) { follow(@window.percent(place), 50.0, 1.0) }

// Choosing the candidate who's on the other side makes the two change places.
pub fn compare(upper: Size, lower: Size) {
  @chosen_pair = if upper == lower {
    Pair { upper: @pair.lower, lower: @pair.upper }
  } else {
    Pair { upper, lower }
  }
}

// Every part of the page takes a candidate's color from here.
pub fn hue(candidate: Size?) -> Int {
  if candidate is some(position) { hue_of(position, @pair) } else { 0 }
}

// Zooms in on two candidates between two times. Neither changes sides if they're already shown.
pub fn show(rivals: Pair, from: Time, to: Time) {
  is_upside_down = rivals.upper == @pair.lower or rivals.lower == @pair.upper
  @chosen_pair = if is_upside_down {
    Pair { upper: rivals.lower, lower: rivals.upper }
  } else {
    rivals
  }

  @chosen_window = zoom.around(between(place_of(from), place_of(to)), @track)
}

pub fn bring_into_view(time: Time) {
  if not (0.0 <= x_of(time) <= 100.0) { follow(x_of(time), 50.0, 1.0) }
}

// The time of the moment that's nearest to a percentage of the chart's width.
pub fn time_near(x: F64) -> Time {
  desk.night.moments[@track.nearest_moment(@window.place_at(x))].time
}

pub fn entry_near(x: F64) -> Size? { @track.nearest_entry(@window.place_at(x), @window) }

// Where the chart draws the state at a time, as a percentage of its width.
pub fn x_of(time: Time) -> F64 { @window.percent(place_of(time)) }

fn place_of(time: Time) -> F64 {
  if @axis == :clock { F64(time) } else { @track.places[desk.night.moment_at(time)] }
}
