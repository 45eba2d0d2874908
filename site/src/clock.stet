// Times as people write and read them. They're taken as written, with no time zone.
import time as calendar
import unicode
import ./rules/count { Time }

pub const minute = 60
pub const hour = 60 * minute
pub const day = 24 * hour

// A night runs from the first of these through midnight to the second. Only a date can place a time
// that's between them.
const night_begins = 17 * hour
const night_ends = 12 * hour

pub data Stamp { time: Time, has_date: Bool }

// Reads "21:05", "9:05 pm" or "2026-11-03 21:05:30".
pub fn read_stamp(text: Str) -> Stamp? {
  // A time with no date is never put on either day's afternoon, since it could be on the other's.
  claim if result is some(stamp) and not stamp.has_date { 17 * hour <= stamp.time < 36 * hour }

  if read_time_of_day(text) is some(seconds) {
    if night_ends <= seconds < night_begins { return none }
    time = if seconds < night_begins { seconds + day } else { seconds }
    return Stamp { time, has_date: false }
  }

  plain = evenly_spaced(text)
  (date, some(rest)) = plain.cut(if plain.has('T') { 'T' } else { ' ' }) else return none
  midnight = (try calendar.Date.parse(date)).day_number() * day
  Stamp { time: midnight + (try read_time_of_day(rest)), has_date: true }
}

// Returns the seconds since midnight.
pub fn read_time_of_day(text: Str) -> Int? {
  plain = evenly_spaced(text).lower_ascii().replace(".m.", "m")
  for (suffix, offset) in [("am", 0), ("pm", 12 * hour)] {
    if plain.strip_suffix(suffix) is some(digits) {
      seconds = try read_digits(digits.trim())
      if not (hour <= seconds < 13 * hour) { return none }
      return seconds % (12 * hour) + offset
    }
  }

  read_digits(plain)
}

fn evenly_spaced(text: Str) -> Text { unicode.words(text).join(" ") }

fn read_digits(text: Str) -> Int? {
  parts = text.split(':').list()
  if not (2 <= parts.size <= 3) or parts[0].size > 2 { return none }
  var seconds = (try below(parts[0], 24)) * hour
  for i, part in parts[1..] {
    if part.size != 2 { return none }
    seconds += (try below(part, 60)) * (if i == 0 { minute } else { 1 })
  }

  seconds
}

fn below(digits: Str, limit: Int) -> Int? {
  number = try digits.parse_digits(10)
  if number < limit { number } else { none }
}

// Gives "03:00", or "03:00:15" if there are seconds.
pub fn time_of_day(time: Time) -> Text {
  seconds = time.floor_mod(day)
  short = "{(seconds / hour).zero_pad(2)}:{(seconds % hour / minute).zero_pad(2)}"
  if seconds % minute == 0 { short } else { "{short}:{(seconds % minute).zero_pad(2)}" }
}

// Gives "4 Nov".
pub fn day_of(time: Time) -> Text {
  // The quarter of an hour before a count opens may be before the calendar's first day.
  number = calendar.DayNumber.of(time.floor_div(day)) else return ""
  date = calendar.Date.from_day_number(number)
  "{date.day} {calendar.month_names[date.month - 1].first_bytes(3)}"
}
