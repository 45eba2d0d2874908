// How the open count is being looked at.
import ../desk
import ../rules/count { Pair }
import ./track { Axis, Span, Track }

pub var axis = Axis.clock
var chosen_pair: Pair? = none

// Another count may be drawn once before start_over has run, so the choice is checked against it.
pub live pair: Pair = match @chosen_pair {
  some(chosen) if max(chosen.upper, chosen.lower) < desk.night.count().candidates.size => chosen
  else => desk.night.top_two()
}

pub live track: Track = Track(desk.night, @axis)
pub live window: Span = @track.whole

task start_over {
  restart on desk.source

  @chosen_pair = none
}

pub fn set_axis(axis: Axis) { @axis = axis }

// Choosing the candidate who's on the other side makes the two change places.
pub fn compare(upper: Size, lower: Size) {
  @chosen_pair = if upper == lower {
    Pair { upper: @pair.lower, lower: @pair.upper }
  } else {
    Pair { upper, lower }
  }
}

// Where the chart draws the state at a time, as a percentage of its width.
pub fn x_of(time: Int) -> F64 {
  place = if @axis == :clock { F64(time) } else { @track.places[desk.night.moment_at(time)] }
  @window.percent(place)
}
