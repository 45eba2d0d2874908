// Where the two cursors are. They hold times, so they stay put when the axis or the zoom changes.
import ./clock
import ./desk
import ./rules/count { Time }

pub table Cursor | letter: Str {
  first          | "A"
  second         | "B"
}

pub data Stretch { from: Time, to: Time } where from <= to

var placed: Stretch? = none

live usual = match desk.last_change_of_lead {
  some(chapter) => Stretch { from: chapter.from, to: chapter.to }
  none => Stretch { from: desk.night.opening().time, to: desk.night.closing().time }
}

pub live stretch: Stretch = @placed else @usual

task start_over {
  restart on desk.source

  @placed = none
}

pub fn Stretch.time_of(self, cursor: Cursor) -> Time {
  if cursor == :first { @from } else { @to }
}

// A is always the earlier, so the cursors change names if one is dragged past the other.
pub fn place(one: Time, other: Time) {
  @placed = Stretch { from: within_night(min(one, other)), to: within_night(max(one, other)) }
}

// Moves one cursor, which takes the other along if that's in its way.
pub fn move(cursor: Cursor, time: Time) {
  match cursor {
    :first => place(time, max(time, @stretch.to))
    :second => place(min(time, @stretch.from), time)
  }
}

// Moves a cursor forward or back by some moments.
pub fn step(cursor: Cursor, steps: Int) {
  time = @stretch.time_of(cursor)
  moment = desk.night.moment_at(time)
  is_past_it = desk.night.moments[moment].time < time
  target = moment + steps + (if is_past_it and steps < 0 { 1 } else { 0 })
  move(cursor, desk.night.moments[target.clamp(0, desk.night.moments.size - 1)].time)
}

// Puts the cursors around just what was reported at a time.
pub fn surround(time: Time) {
  place(desk.night.moments[desk.night.moment_at(time - 1)].time, time)
}

// Of the days that have this time, this picks one within the count, and the nearest to the cursor.
pub fn move_to_time_of_day(cursor: Cursor, seconds: Int) {
  now = @stretch.time_of(cursor)
  today = now - now.floor_mod(clock.day) + seconds
  times = [today - clock.day, today, today + clock.day]
  best = times.min_by(time => ((time - within_night(time)).abs(), (time - now).abs()))
  move(cursor, best else today)
}

fn within_night(time: Time) -> Time {
  time.clamp(desk.night.opening().time, desk.night.closing().time)
}
