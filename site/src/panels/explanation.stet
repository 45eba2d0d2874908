// A swing in plain sentences, which an official can read out or paste into a reply.
import ../rules/count { Pair, Time }
import ../rules/entries { Entry }
import ../rules/night { Night, is_withdrawn_at }
import ../rules/standing {
  Standing, is_beyond_reach, is_called_by_the_rule, is_true_of, standing_at,
}
import ../rules/swing { Swing, entries_between, swing_between }
import ../words { favored, many, name, when }
import ./estimate_news { estimate_news }

pub fn explain(night: Night, pair: Pair, from: Time, to: Time) -> List<Text> {
  // No call that was withdrawn after A, up to and including B, is passed over.
  claim every who: Size {
    every time: Time {
      if from < time <= to and is_withdrawn_at(night.ledger.count, who, time) {
        any sentence in result {
          sentence == "The call for {name(night, who)} was withdrawn at {when(night, time)}."
            or sentence.contains(" calls were withdrawn, the last at ")
        }
      }
    }
  }

  if from == to {
    return ["Both cursors are at {when(night, to)}, when {position(night, pair, to)}."]
  }

  entries = entries_between(night.ledger, from, to)
  change = if entries.is_empty() {
    "No batch or correction followed by {when(night, to)}."
  } else {
    "By {when(night, to)}, after {arrivals(entries)}, {position(night, pair, to)}."
  }

  of_votes: List<Text?> = [
    "At {when(night, from)} {position(night, pair, from)}.",
    change,
    if entries.size > 1 {
      main_sources(night, pair, swing_between(night.ledger, pair, from, to))
    } else {
      none
    },
    notable_reports(night, pair, entries),
  ]

  of_calls: List<Text?> = [
    withdrawn_calls(night, from, to),
    change_of_call(night, standing_at(night.ledger, from), standing_at(night.ledger, to)),
  ]

  of_votes.filter_map(it => it) + estimate_news(night, from, to) + of_calls.filter_map(it => it)
}

// Gives "40 votes toward Ash".
pub fn toward(night: Night, pair: Pair, net: Int) -> Text {
  candidate = favored(pair, net) else return "no votes either way"
  "{many(net.abs(), "vote", "votes")} toward {name(night, candidate)}"
}

// This says "ahead of" and not "led", since a third candidate may be ahead of both.
fn position(night: Night, pair: Pair, time: Time) -> Text {
  if night.ledger.reported_by(time) == 0 { return "nothing had been counted" }
  margin = standing_at(night.ledger, time).margin(pair)
  (upper, lower) = (name(night, pair.upper), name(night, pair.lower))
  if margin == 0 { return "{upper} and {lower} were level" }
  (ahead, behind) = if margin > 0 { (upper, lower) } else { (lower, upper) }
  "{ahead} was {margin.abs().with_commas()} ahead of {behind}"
}

fn arrivals(entries: [Entry]) -> Text {
  corrections = entries.count(entry => entry.is_correction())
  var parts = List<Text>()
  if corrections < entries.size {
    parts.push(many(entries.size - corrections, "batch", "batches"))
  }

  if corrections > 0 { parts.push(many(corrections, "correction", "corrections")) }
  parts.join(" and ")
}

// Names the kind of ballot and the district that pushed hardest in the swing's own direction.
fn main_sources(night: Night, pair: Pair, swing: Swing) -> Text? {
  count = night.count()
  gainer = name(night, try favored(pair, swing.net()))
  sign = if swing.net() > 0 { 1 } else { -1 }
  kinds = List.filled_by(count.kinds.size, i => (count.kinds[i], sign * swing.in_kind(i)))
  districts = List.filled_by(
    count.districts.size,
    i => (count.districts[i].name, sign * swing.in_district(i)),
  )

  // Where there's only one kind or one district, naming it would explain nothing.
  sources = [largest(kinds, " ballots"), largest(districts, "")].filter_map(source => source)
  if sources.is_empty() { return none }
  "{gainer} gained most from {sources.join(" and, by district, from ")}."
}

fn largest(gains: [(Text, Int)], noun: Str) -> Text? {
  if gains.size < 2 { return none }
  most = try gains.map(gain => gain.1).max()
  names = gains.filter(gain => gain.1 == most).map(gain => gain.0)
  "{words.listed(names)}{noun} (+{most.with_commas()}{if names.size > 1 { " each" } else { "" }})"
}

fn notable_reports(night: Night, pair: Pair, entries: [Entry]) -> Text? {
  if entries is [only] { return account_of(night, pair, only) }
  corrections = entries.filter(entry => entry.is_correction())
  if corrections.size <= 1 { return account_of(night, pair, try corrections.first()) }
  net = corrections.sum(entry => entry.change(:margin(pair)))
  "Together, the corrections moved {toward(night, pair, net)}."
}

fn account_of(night: Night, pair: Pair, entry: Entry) -> Text {
  (count, report) = (night.count(), entry.report)
  subject = if entry.is_correction() {
    "The {when(night, report.time)} correction to"
  } else {
    "Batch"
  }

  origin = "{count.districts[report.district].name}, {count.kinds[report.kind]}"
  note = if report.note.is_empty() { "." } else { ": “{report.note}”." }
  "{subject} {words.batch_name(count, report.batch)} ({origin}) moved {toward(night, pair, entry.change(:margin(pair)))}{note}"
}

fn withdrawn_calls(night: Night, from: Time, to: Time) -> Text? {
  withdrawals = night.withdrawals(from, to)
  last = try withdrawals.last()
  if withdrawals.size == 1 {
    return "The call for {name(night, last.candidate)} was withdrawn at {when(night, last.time)}."
  }

  "{withdrawals.size.with_commas()} calls were withdrawn, the last at {when(night, last.time)}."
}

fn change_of_call(night: Night, before: Standing, after: Standing) -> Text? {
  spec count = night.ledger.count
  proved require is_true_of(before, count) and is_true_of(after, count)
  claim (result is none) == every who: Size {
    is_beyond_reach(count, who, before.time) == is_beyond_reach(count, who, after.time)
  }

  claim if result is some(sentence) {
    any who, candidate in count.candidates {
      if is_beyond_reach(count, who, after.time) {
        sentence.ends_with(", {candidate} was beyond reach.")
      } else {
        is_beyond_reach(count, who, before.time)
          and sentence.ends_with(", {candidate} was no longer beyond reach.")
      }
    }
  }

  proof is_called_by_the_rule(before, count)
  proof is_called_by_the_rule(after, count)
  if before.uncatchable() == after.uncatchable() { return none }
  left = match after.outstanding {
    some(ballots) => "{many(ballots, "ballot", "ballots")} outstanding"
    none => "an unknown number of ballots outstanding"
  }

  if after.uncatchable() is some(leader) {
    return "With {left}, {name(night, leader)} was beyond reach."
  }

  "With {left}, {name(night, try before.uncatchable())} was no longer beyond reach."
}
