// Where the two cursors are. They hold times, so they stay put when the axis or the zoom changes.
import ./desk
import ./rules/count { Time }

pub table Cursor | letter: Str {
  first          | "A"
  second         | "B"
}

pub data Stretch { from: Time, to: Time } where from <= to

var placed: Stretch? = none

live usual = Stretch { from: desk.night.opening().time, to: desk.night.closing().time }
pub live stretch: Stretch = @placed else @usual

task start_over {
  restart on desk.source

  @placed = none
}

pub fn Stretch.time_of(self, cursor: Cursor) -> Time {
  if cursor == :first { @from } else { @to }
}

// A is always the earlier, so the cursors change names if one is dragged past the other.
pub fn place(one: Time, other: Time) {
  (opening, closing) = (desk.night.opening().time, desk.night.closing().time)
  @placed = Stretch {
    from: min(one, other).clamp(opening, closing),
    to: max(one, other).clamp(opening, closing),
  }
}

// Moves one cursor, which takes the other along if that's in its way.
pub fn move(cursor: Cursor, time: Time) {
  match cursor {
    :first => place(time, max(time, @stretch.to))
    :second => place(min(time, @stretch.from), time)
  }
}

// Moves a cursor forward or back by some moments.
pub fn step(cursor: Cursor, steps: Int) {
  time = @stretch.time_of(cursor)
  moment = desk.night.moment_at(time)
  is_past_it = desk.night.moments[moment].time < time
  target = moment + steps + (if is_past_it and steps < 0 { 1 } else { 0 })
  move(cursor, desk.night.moments[target.clamp(0, desk.night.moments.size - 1)].time)
}

// Puts the cursors around just what was reported at a time.
pub fn surround(time: Time) {
  place(desk.night.moments[desk.night.moment_at(time - 1)].time, time)
}
