import ../rules/count { Count, Report }
import ../rules/samples { Evening, Few, figures_at }

// How far a clerk's margin of Cedar over Ash moved, on just some of the batches.
fn clerks_swing(count: Count, from: Time, to: Time, is_included: fn(Report) -> Bool) -> Int {
  after = figures_at(count, to).filter(it => is_included(it)).sum(it => it.votes[2] - it.votes[0])
  after - figures_at(count, from).filter(it => is_included(it)).sum(it => it.votes[2] - it.votes[0])
}

fn greater(first: Str, a: Int, second: Str, b: Int, noun: Str) -> Text {
  if a == b {
    return "{first} and {second}{noun} (+{a.with_commas()} each)"
  }

  "{if a > b { first } else { second }}{noun} (+{max(a, b).with_commas()})"
}

test "the explanation quotes the kind and the district that a clerk finds gave the most" (
  evening: Evening,
  start: Few,
  length: Few,
) {
  (count, from, to) = (evening.count(), start - 1, start + length)
  sentences = explain(Night(count), Pair { upper: 2, lower: 0 }, from, to)
  quoted = sentences.first_where(sentence => sentence.contains("gained most"))
  net = clerks_swing(count, from, to, _ => true)
  if net == 0 or count.reports.count(report => from < report.time <= to) < 2 {
    expect quoted is none
    return
  }

  (gainer, sign) = if net > 0 { ("Cedar", 1) } else { ("Ash", -1) }
  kinds = [0, 1].map(i => sign * clerks_swing(count, from, to, it => it.kind == i))
  districts = [0, 1].map(i => sign * clerks_swing(count, from, to, it => it.district == i))
  kind = greater("Polling day", kinds[0], "Mail", kinds[1], " ballots")
  district = greater("North", districts[0], "South", districts[1], "")
  expect quoted == "{gainer} gained most from {kind} and, by district, from {district}."
}

// Who a clerk finds to be beyond reach, from the latest figures and the estimates.
fn clerks_call(count: Count, time: Time) -> Size? {
  latest = figures_at(count, time)
  var left = 0
  for i, district in count.districts {
    expected = try (try district.estimates.last_where(it => it.since <= time)).ballots
    counted = latest.filter(it => it.district == i).sum(it => it.ballots)
    if counted > expected { return none }
    left += expected - counted
  }

  votes = [0, 1, 2].map(i => latest.sum(it => it.votes[i]))
  votes.find_where(mine => votes.count(other => mine - other > left) == 2)
}

test "the explanation tells of just the calls that a clerk saw withdrawn" (evening: Evening) {
  count = evening.count()
  night = Night(count)
  for from in -1..=5 {
    var withdrawn = List<(Size, Time)>()
    for to in from + 1..=6 {
      if clerks_call(count, to - 1) is some(who) and clerks_call(count, to) != who {
        withdrawn.push((who, to))
      }

      sentences = explain(night, Pair { upper: 2, lower: 0 }, from, to)
      told = sentences.filter(sentence => sentence.contains("withdrawn"))
      (who, time) = withdrawn.last() else {
        expect told.is_empty()
        continue
      }

      sentence = if withdrawn.size == 1 {
        "The call for {count.candidates[who]} was withdrawn at {when(night, time)}."
      } else {
        "{withdrawn.size} calls were withdrawn, the last at {when(night, time)}."
      }

      // Only the sentence about how the call stands at B may follow it.
      after = if clerks_call(count, from) == clerks_call(count, to) { 0 } else { 1 }
      expect told == [sentence] and sentences[sentences.size - 1 - after] == sentence
    }
  }
}
