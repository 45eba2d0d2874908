// The names and phrases that several parts of the page share.
import ./clock
import ./rules/backlog { Backlog }
import ./rules/count { Count, Pair, Time }
import ./rules/gaps { Cause, Gap, gaps_in }
import ./rules/entries { Entry }
import ./rules/night { Night }

pub fn name(night: Night, candidate: Size) -> Text { night.count().candidates[candidate] }

// A count that lasts a whole day or more has to say which day it means, if it was told.
pub fn is_long(night: Night) -> Bool {
  night.count().has_dates and night.closing().time - night.opening().time >= clock.day
}

pub fn when(night: Night, time: Time) -> Text {
  if is_long(night) {
    "{clock.day_of(time)} {clock.time_of_day(time)}"
  } else {
    clock.time_of_day(time)
  }
}

// The candidate whom a margin favors.
pub fn favored(pair: Pair, margin: Int) -> Size? {
  if margin > 0 { pair.upper } else if margin < 0 { pair.lower } else { none }
}

// Gives "Ash +1,200" or "Even".
pub fn margin(night: Night, pair: Pair, votes: Int) -> Text {
  candidate = favored(pair, votes) else return "Even"
  "{name(night, candidate)} +{votes.abs().with_commas()}"
}

pub fn signed(number: Int) -> Text {
  sign = if number > 0 { "+" } else if number < 0 { "−" } else { "" }
  "{sign}{number.abs().with_commas()}"
}

pub fn known(number: Int?) -> Text { number?.with_commas() else "Unknown" }

// Gives "South/1" if another district has a batch 1 too, and otherwise just "1".
pub fn batch_name(count: Count, position: Size) -> Text {
  batch = count.batches[position]
  if batch.is_shared { "{count.districts[batch.district].name}/{batch.name}" } else { batch.name }
}

pub fn entry_name(night: Night, entry: Entry) -> Text {
  batch = batch_name(night.count(), entry.report.batch)
  if entry.is_correction() { "Correction to {batch}" } else { "Batch {batch}" }
}

// Gives "Mail ballots", or with no kind, just the noun.
pub fn of_kind(night: Night, kind: Size?, noun: Str) -> Text {
  if kind is some(position) { "{night.count().kinds[position]} {noun}" } else { noun }
}

// Gives "90 Mail ballots left".
pub fn ballots_left(night: Night, kind: Size?, ballots: Int?) -> Text {
  amount = match ballots {
    none => "an unknown number of"
    some(0) => "no"
    some(number) => number.with_commas()
  }

  "{amount} {of_kind(night, kind, if ballots == 1 { "ballot" } else { "ballots" })} left"
}

// Gives clauses such as "South counted more than expected", or none if the number is known.
pub fn why_unknown(backlog: Backlog, time: Time) -> List<Text> {
  var found = List<Gap>(), clauses = List<Text>()
  for district in 0..backlog.count.districts.size { found += gaps_in(backlog, district, time) }

  for cause in Cause.all {
    // These are told apart, since "North and South's Day ballots" could be read in two ways.
    for has_kind in [false, true] {
      alike = found.filter(gap => gap.cause == cause and (gap.kind is not none) == has_kind)
      if alike.is_empty() { continue }
      names = listed(alike.map(gap => gap_name(backlog.count, gap)))
      verb = if has_kind { "came to" } else { "counted" }
      clauses.push(match cause {
        :no_estimate => "There's no estimate for {names}"
        :over_expected => "{names} {verb} more than expected"
        :over_left => "{names} {verb} more than had been reported left"
        :over_whole => "More of {names} are left than the whole district's row allows"
      })
    }
  }

  clauses
}

fn gap_name(count: Count, gap: Gap) -> Text {
  district = count.districts[gap.district].name
  if gap.kind is some(kind) { "{district}'s {count.kinds[kind]} ballots" } else { district }
}

// Gives "1,200 ballots".
pub fn many(number: Int, one: Str, several: Str) -> Text {
  "{number.with_commas()} {if number == 1 { one } else { several }}"
}

// Gives "North, South and East", and cuts a longer list short.
pub fn listed(names: [Text]) -> Text {
  match names {
    [] => ""
    [only] => only
    [a, b] => "{a} and {b}"
    [a, b, c] => "{a}, {b} and {c}"
    else => "{names[0]}, {names[1]} and {names.size - 2} others"
  }
}

expect listed(["A", "B", "C"]) == "A, B and C"
expect listed(["A", "B", "C", "D"]) == "A, B and 2 others"
