// A swing in plain sentences, which an official can read out or paste into a reply.
import ../rules/count { District, Estimate, Pair, Time }
import ../rules/entries { Entry }
import ../rules/night { Night, is_withdrawn_at }
import ../rules/standing {
  Standing, is_beyond_reach, is_called_by_the_rule, is_true_of, standing_at,
}
import ../rules/swing { Swing, entries_between, swing_between }
import ../words { favored, many, name, when }

pub fn explain(night: Night, pair: Pair, from: Time, to: Time) -> List<Text> {
  // No call that was withdrawn after A, up to and including B, is passed over.
  claim every who: Size {
    every time: Time {
      if from < time <= to and is_withdrawn_at(night.ledger.count, who, time) {
        any sentence in result {
          sentence == "The call for {name(night, who)} was withdrawn at {when(night, time)}."
            or sentence.contains(" calls were withdrawn, the last at ")
        }
      }
    }
  }

  if from == to {
    return ["Both cursors are at {when(night, to)}, when {position(night, pair, to)}."]
  }

  entries = entries_between(night.ledger, from, to)
  change = if entries.is_empty() {
    "No batch or correction followed by {when(night, to)}."
  } else {
    "By {when(night, to)}, after {arrivals(entries)}, {position(night, pair, to)}."
  }

  // The sort is stable, so the totals come first in a tie.
  news = [revisions(night, from, to), reports_of_left(night, from, to)]
    .filter_map(told => told)
    .sorted_by(told => told.time)

  sentences: List<Text?> = [
    "At {when(night, from)} {position(night, pair, from)}.",
    change,
    if entries.size > 1 {
      main_sources(night, pair, swing_between(night.ledger, pair, from, to))
    } else {
      none
    },
    notable_reports(night, pair, entries),
    news.get(0)?.sentence,
    news.get(1)?.sentence,
    withdrawn_calls(night, from, to),
    change_of_call(night, standing_at(night.ledger, from), standing_at(night.ledger, to)),
  ]

  sentences.filter_map(sentence => sentence)
}

// Gives "40 votes toward Ash".
pub fn toward(night: Night, pair: Pair, net: Int) -> Text {
  candidate = favored(pair, net) else return "no votes either way"
  "{many(net.abs(), "vote", "votes")} toward {name(night, candidate)}"
}

// This says "ahead of" and not "led", since a third candidate may be ahead of both.
fn position(night: Night, pair: Pair, time: Time) -> Text {
  if night.ledger.reported_by(time) == 0 { return "nothing had been counted" }
  margin = standing_at(night.ledger, time).margin(pair)
  (upper, lower) = (name(night, pair.upper), name(night, pair.lower))
  if margin == 0 { return "{upper} and {lower} were level" }
  (ahead, behind) = if margin > 0 { (upper, lower) } else { (lower, upper) }
  "{ahead} was {margin.abs().with_commas()} ahead of {behind}"
}

fn arrivals(entries: [Entry]) -> Text {
  corrections = entries.count(entry => entry.is_correction())
  var parts = List<Text>()
  if corrections < entries.size {
    parts.push(many(entries.size - corrections, "batch", "batches"))
  }

  if corrections > 0 { parts.push(many(corrections, "correction", "corrections")) }
  parts.join(" and ")
}

// Names the kind of ballot and the district that pushed hardest in the swing's own direction.
fn main_sources(night: Night, pair: Pair, swing: Swing) -> Text? {
  count = night.count()
  gainer = name(night, try favored(pair, swing.net()))
  sign = if swing.net() > 0 { 1 } else { -1 }
  kinds = List.filled_by(count.kinds.size, i => (count.kinds[i], sign * swing.in_kind(i)))
  districts = List.filled_by(
    count.districts.size,
    i => (count.districts[i].name, sign * swing.in_district(i)),
  )

  // Where there's only one kind or one district, naming it would explain nothing.
  sources = [largest(kinds, " ballots"), largest(districts, "")].filter_map(source => source)
  if sources.is_empty() { return none }
  "{gainer} gained most from {sources.join(" and, by district, from ")}."
}

fn largest(gains: [(Text, Int)], noun: Str) -> Text? {
  if gains.size < 2 { return none }
  most = try gains.map(gain => gain.1).max()
  names = gains.filter(gain => gain.1 == most).map(gain => gain.0)
  "{words.listed(names)}{noun} (+{most.with_commas()}{if names.size > 1 { " each" } else { "" }})"
}

fn notable_reports(night: Night, pair: Pair, entries: [Entry]) -> Text? {
  if entries is [only] { return account_of(night, pair, only) }
  corrections = entries.filter(entry => entry.is_correction())
  if corrections.size <= 1 { return account_of(night, pair, try corrections.first()) }
  net = corrections.sum(entry => entry.change(:margin(pair)))
  "Together, the corrections moved {toward(night, pair, net)}."
}

fn account_of(night: Night, pair: Pair, entry: Entry) -> Text {
  (count, report) = (night.count(), entry.report)
  subject = if entry.is_correction() {
    "The {when(night, report.time)} correction to"
  } else {
    "Batch"
  }

  origin = "{count.districts[report.district].name}, {count.kinds[report.kind]}"
  note = if report.note.is_empty() { "." } else { ": “{report.note}”." }
  "{subject} {words.batch_name(count, report.batch)} ({origin}) moved {toward(night, pair, entry.change(:margin(pair)))}{note}"
}

// A sentence about rows of expected ballots, with the time of the last of them.
data Told { sentence: Text, time: Time }

fn revisions(night: Night, from: Time, to: Time) -> Told? {
  revised = night.count().districts.filter_map(district => revision_in(night, district, from, to))
  summed_up(revised, "{revised.size} districts revised the ballots that they expected.")
}

fn summed_up(parts: [Told], if_several: Str) -> Told? {
  last = try parts.max_by(part => part.time)
  Told { sentence: if parts.size > 1 { if_several } else { last.sentence }, time: last.time }
}

fn revision_in(night: Night, district: District, from: Time, to: Time) -> Told? {
  totals = district.estimates.filter(it => from < it.since <= to and not it.is_left)
  latest = Map.of(totals, total => (total.kind, total)).values()
  parts = latest.filter_map(total => {
    Told { sentence: try new_total(night, district, total, from), time: total.since }
  })

  summed_up(parts, "{district.name} revised the ballots that it expected.")
}

// Compares a total with what the district had said of those ballots by `from`.
fn new_total(night: Night, district: District, total: Estimate, from: Time) -> Text? {
  subject = "The {words.of_kind(night, total.kind, "ballots")} expected from {district.name}"
  after = words.known(total.ballots).lower_ascii()
  earlier = district.estimates.last_where(it => it.since <= from and it.overlaps(total.kind))
  follows_left = district.estimates.any(
    it => it.is_left and from < it.since < total.since and it.overlaps(total.kind)
  )

  // Ballots left, or a total of other ballots, would be no fair comparison.
  if follows_left or (earlier is some(other) and (other.is_left or other.kind != total.kind)) {
    return "{subject} were given as {after}."
  }

  if earlier?.ballots == total.ballots { return none }
  "{subject} went from {words.known(earlier?.ballots).lower_ascii()} to {after}."
}

fn reports_of_left(night: Night, from: Time, to: Time) -> Told? {
  rows = night.count().districts.flat_map(district => {
    district.estimates
      .filter(it => it.is_left and from < it.since <= to)
      .map(it => (district.name, it))
  })

  (district, last) = try rows.max_by(row => row.1.since)
  time = when(night, last.since)
  sentence = if rows.size > 1 {
    "{rows.size.with_commas()} reports of ballots left came in, the last at {time}."
  } else {
    "{district} reported {words.ballots_left(night, last.kind, last.ballots)} at {time}."
  }

  Told { sentence, time: last.since }
}

fn withdrawn_calls(night: Night, from: Time, to: Time) -> Text? {
  withdrawals = night.withdrawals(from, to)
  last = try withdrawals.last()
  if withdrawals.size == 1 {
    return "The call for {name(night, last.candidate)} was withdrawn at {when(night, last.time)}."
  }

  "{withdrawals.size.with_commas()} calls were withdrawn, the last at {when(night, last.time)}."
}

fn change_of_call(night: Night, before: Standing, after: Standing) -> Text? {
  spec count = night.ledger.count
  proved require is_true_of(before, count) and is_true_of(after, count)
  claim (result is none) == every who: Size {
    is_beyond_reach(count, who, before.time) == is_beyond_reach(count, who, after.time)
  }

  claim if result is some(sentence) {
    any who, candidate in count.candidates {
      if is_beyond_reach(count, who, after.time) {
        sentence.ends_with(", {candidate} was beyond reach.")
      } else {
        is_beyond_reach(count, who, before.time)
          and sentence.ends_with(", {candidate} was no longer beyond reach.")
      }
    }
  }

  proof is_called_by_the_rule(before, count)
  proof is_called_by_the_rule(after, count)
  if before.uncatchable() == after.uncatchable() { return none }
  left = match after.outstanding {
    some(ballots) => "{many(ballots, "ballot", "ballots")} outstanding"
    none => "an unknown number of ballots outstanding"
  }

  if after.uncatchable() is some(leader) {
    return "With {left}, {name(night, leader)} was beyond reach."
  }

  "With {left}, {name(night, try before.uncatchable())} was no longer beyond reach."
}
