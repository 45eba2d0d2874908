// What a district has left, in terms of its reports and estimates alone. The backlog is proved
// against this, so the two must never share their arithmetic.
import ./count { Count, Estimate, Report, Time }

// How many of a batch's ballots count against an estimate while these figures stand for it.
pub spec fn weight(count: Count, district: Size, estimate: Estimate, figures: Report?) -> Int {
  report = figures else return 0
  if report.district != district { return 0 }
  if estimate.kind is some(kind) and report.kind != kind { return 0 }
  if estimate.is_left and count.standing_report(report.batch, estimate.since) is some(earlier) {
    return report.ballots - earlier.ballots
  }

  report.ballots
}

pub spec fn counted_against(count: Count, district: Size, estimate: Estimate, time: Time) -> Int {
  range_list(0, count.batches.size)
    .sum(batch => weight(count, district, estimate, count.standing_report(batch, time)))
}

// This is none if the estimate has no number, or has gone below zero.
pub spec fn leaves(count: Count, district: Size, estimate: Estimate, time: Time) -> Int? {
  left = (try estimate.ballots) - counted_against(count, district, estimate, time)
  if left < 0 { none } else { left }
}

// What the estimate in force leaves of one kind, or of the whole district.
pub spec fn left_of(count: Count, district: Size, kind: Size?, time: Time) -> Int? {
  place = try count.districts.get(district)
  leaves(count, district, try place.estimates.get(try place.in_force(kind, time)), time)
}

spec fn is_stated(count: Count, district: Size, kind: Size?, time: Time) -> Bool {
  count.districts.get(district) is some(place) and place.in_force(kind, time) is not none
}

// The kind has an estimate, but that's unknown or below zero.
pub spec fn is_in_doubt(count: Count, district: Size, kind: Size, time: Time) -> Bool {
  is_stated(count, district, kind, time) and left_of(count, district, kind, time) is none
}

// Every kind has an estimate, and it isn't just one kind's beside the whole district's.
pub spec fn goes_by_kinds(count: Count, district: Size, time: Time) -> Bool {
  (every kind in 0..count.kinds.size { is_stated(count, district, kind, time) })
    and not (count.kinds.size == 1 and is_stated(count, district, none, time))
}

pub spec fn sum_of_kinds(count: Count, district: Size, time: Time) -> Int {
  range_list(0, count.kinds.size).sum(kind => left_of(count, district, kind, time) else 0)
}

pub spec fn is_known_in(count: Count, district: Size, time: Time) -> Bool {
  opaque

  (every kind in 0..count.kinds.size { not is_in_doubt(count, district, kind, time) })
    and (goes_by_kinds(count, district, time)
      or (left_of(count, district, none, time) is some(whole)
        and sum_of_kinds(count, district, time) <= whole))
}

// This means something only where the number is known.
pub spec fn left_in(count: Count, district: Size, time: Time) -> Int {
  opaque

  if goes_by_kinds(count, district, time) { return sum_of_kinds(count, district, time) }
  left_of(count, district, none, time) else 0
}

// One harm is a ballot that a district has told of, and that the page then leaves out.
pub proof fn keeps_the_latest_row(count: Count, district: Size, time: Time) {
  require district < count.districts.size, is_known_in(count, district, time)
  claim count.districts[district].estimates.last_where(it => it.since <= time) is some(latest)
    and leaves(count, district, latest, time) is some(left)
    and 0 <= left <= left_in(count, district, time)

  place = count.districts[district]
  if place.estimates.find_last_where(it => it.since <= time) is some(last) {
    kind = place.estimates[last].kind
    if kind is some(one) {
      prove not is_in_doubt(count, district, one, time)
      no_kind_exceeds_the_sum(count, district, one, time)
    }
  }
}

proof fn no_kind_exceeds_the_sum(count: Count, district: Size, kind: Size, time: Time) {
  require kind < count.kinds.size
  claim (left_of(count, district, kind, time) else 0) <= sum_of_kinds(count, district, time)
}

// Another is a kind that's taken to be finished because nothing was said of it.
pub proof fn silence_is_not_finished(count: Count, district: Size, kind: Size, time: Time) {
  require district < count.districts.size, kind < count.kinds.size
  require count.districts[district].in_force(kind, time) is none
  claim if is_known_in(count, district, time) {
    left_of(count, district, none, time) is some(whole) and left_in(count, district, time) == whole
  }
}

// Nor can one kind's row speak for ballots of kinds that nobody has named yet. What a district said
// of all its ballots gives way only to its rows for two different kinds.
pub proof fn one_kind_is_not_all(count: Count, district: Size, kind: Size, time: Time) {
  require district < count.districts.size
  require count.districts[district].in_force(none, time) is not none
  require every other in 0..count.kinds.size {
    other == kind or count.districts[district].in_force(other, time) is none
  }

  claim if is_known_in(count, district, time) {
    left_of(count, district, none, time) is some(whole) and left_in(count, district, time) == whole
  }
}

// Until some batch gains or loses ballots, what's left is just what was said, however they're
// refiled.
pub proof fn refiling_changes_nothing(
  count: Count,
  district: Size,
  estimate: Estimate,
  time: Time,
) {
  require estimate.is_left
  require every batch in 0..count.batches.size {
    count.standing_report(batch, time)?.ballots
      == count.standing_report(batch, estimate.since)?.ballots
  }

  claim counted_against(count, district, estimate, time) == 0
}

// A district that gives only whole totals has its latest one left, less what it has counted.
pub proof fn totals_alone_are_plain(count: Count, district: Size, time: Time) {
  require district < count.districts.size
  require count.districts[district].estimates.all(it => it.kind is none and not it.is_left)

  spec counted = count.total(:ballots_in(district), time)
  claim match count.districts[district].expected_at(time) {
    some(expected) if counted <= expected =>
      is_known_in(count, district, time) and left_in(count, district, time) == expected - counted
    else => not is_known_in(count, district, time)
  }
}

// The district could count this many more of each kind, without passing an estimate that stands.
pub spec fn fits(more: [Int], count: Count, district: Size, time: Time) -> Bool {
  more.size == count.kinds.size and every kind, ballots in more {
    if count.districts[district].in_force(kind, time) is none {
      if left_of(count, district, none, time) is some(left) { more.sum() <= left }
    } else {
      if left_of(count, district, kind, time) is some(left) { ballots <= left }
    }
  }
}

pub proof fn what_fits_is_left(more: [Int], count: Count, district: Size, time: Time) {
  require district < count.districts.size,
    is_known_in(count, district, time),
    fits(more, count, district, time)
  claim more.sum() <= left_in(count, district, time)
}

pub proof fn only_news_moves_a_district(count: Count, district: Size, since: Time, time: Time) {
  require district < count.districts.size
  require every batch: Int {
    identical(count.standing_report(batch, since), count.standing_report(batch, time))
  }

  require every it in count.districts[district].estimates {
    (it.since <= since) == (it.since <= time)
  }

  claim is_known_in(count, district, since) == is_known_in(count, district, time)
  claim left_in(count, district, since) == left_in(count, district, time)

  place = count.districts[district]
  prove every kind: Size? { place.in_force(kind, since) == place.in_force(kind, time) }

  prove every kind: Size? {
    left_of(count, district, kind, since) == left_of(count, district, kind, time)
  }

  prove sum_of_kinds(count, district, since) == sum_of_kinds(count, district, time)
}
