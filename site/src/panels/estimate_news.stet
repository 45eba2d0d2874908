// What the explanation says of the rows of expected ballots that came between the cursors.
import ../rules/count { District, Estimate, Time }
import ../rules/night { Night }
import ../words { when }

// There may be a sentence about totals and one about ballots left. The later news comes second.
pub fn estimate_news(night: Night, from: Time, to: Time) -> List<Text> {
  // The sort is stable, so the totals come first in a tie.
  [revisions(night, from, to), reports_of_left(night, from, to)]
    .filter_map(told => told)
    .sorted_by(told => told.time)
    .map(told => told.sentence)
}

// A sentence about rows of expected ballots, with the time of the last of them.
data Told { sentence: Text, time: Time }

fn revisions(night: Night, from: Time, to: Time) -> Told? {
  revised = night.count().districts.filter_map(district => revision_in(night, district, from, to))
  summed_up(revised, "{revised.size} districts revised the ballots that they expected.")
}

fn summed_up(parts: [Told], if_several: Str) -> Told? {
  last = try parts.max_by(part => part.time)
  Told { sentence: if parts.size > 1 { if_several } else { last.sentence }, time: last.time }
}

fn revision_in(night: Night, district: District, from: Time, to: Time) -> Told? {
  totals = district.estimates.filter(it => from < it.since <= to and not it.is_left)
  latest = Map.of(totals, total => (total.kind, total)).values()
  parts = latest.filter_map(total => {
    Told { sentence: try new_total(night, district, total, from), time: total.since }
  })

  summed_up(parts, "{district.name} revised the ballots that it expected.")
}

// Compares a total with what the district had said of those ballots by `from`.
fn new_total(night: Night, district: District, total: Estimate, from: Time) -> Text? {
  subject = "The {words.of_kind(night, total.kind, "ballots")} expected from {district.name}"
  after = words.known(total.ballots).lower_ascii()
  rows = district.estimates.filter(it => it.since < total.since and it.overlaps(total.kind))
  in_force = rows.find_last_where(it => it.since <= from)
  earlier = in_force.map(i => rows[i])
  follows_left = rows[(in_force else 0)..].any(it => it.is_left)

  // Ballots left, or a total of other ballots, would be no fair comparison.
  if follows_left or (earlier is some(other) and other.kind != total.kind) {
    return "{subject} were given as {after}."
  }

  if earlier?.ballots == total.ballots { return none }
  "{subject} went from {words.known(earlier?.ballots).lower_ascii()} to {after}."
}

fn reports_of_left(night: Night, from: Time, to: Time) -> Told? {
  rows = night.count().districts.flat_map(district => {
    district.estimates
      .filter(it => it.is_left and from < it.since <= to)
      .map(it => (district.name, it))
  })

  (district, last) = try rows.max_by(row => row.1.since)
  time = when(night, last.since)
  sentence = if rows.size > 1 {
    "{rows.size.with_commas()} reports of ballots left came in, the last at {time}."
  } else {
    "{district} reported {words.ballots_left(night, last.kind, last.ballots)} at {time}."
  }

  Told { sentence, time: last.since }
}
