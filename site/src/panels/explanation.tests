import ../rules/count { Count, Report }
import ../rules/samples { Evening, Few, Said, count_of, estimates_from, report, sheets_at }

// How far a clerk's margin of Cedar over Ash moved, on just some of the sheets.
fn clerks_swing(count: Count, from: Time, to: Time, is_included: fn(Report) -> Bool) -> Int {
  after = sheets_at(count, to).filter(it => is_included(it)).sum(it => it.votes[2] - it.votes[0])
  after - sheets_at(count, from).filter(it => is_included(it)).sum(it => it.votes[2] - it.votes[0])
}

fn greater(first: Str, a: Int, second: Str, b: Int, noun: Str) -> Text {
  if a == b {
    return "{first} and {second}{noun} (+{a.with_commas()} each)"
  }

  "{if a > b { first } else { second }}{noun} (+{max(a, b).with_commas()})"
}

test "the explanation quotes the kind and the district that a clerk finds gave the most" (
  evening: Evening,
  start: Few,
  length: Few,
) {
  (count, from, to) = (evening.count(), start - 1, start + length)
  sentences = explain(Night(count), Pair { upper: 2, lower: 0 }, from, to)
  quoted = sentences.first_where(sentence => sentence.contains("gained most"))
  net = clerks_swing(count, from, to, _ => true)
  if net == 0 or count.reports.count(report => from < report.time <= to) < 2 {
    expect quoted is none
    return
  }

  (gainer, sign) = if net > 0 { ("Cedar", 1) } else { ("Ash", -1) }
  kinds = [0, 1].map(i => sign * clerks_swing(count, from, to, it => it.kind == i))
  districts = [0, 1].map(i => sign * clerks_swing(count, from, to, it => it.district == i))
  kind = greater("Polling day", kinds[0], "Mail", kinds[1], " ballots")
  district = greater("North", districts[0], "South", districts[1], "")
  expect quoted == "{gainer} gained most from {kind} and, by district, from {district}."
}

// Who a clerk finds to be beyond reach, from the sheets and the estimates.
fn clerks_call(count: Count, time: Time) -> Size? {
  sheets = sheets_at(count, time)
  var left = 0
  for i, district in count.districts {
    expected = try (try district.estimates.last_where(it => it.since <= time)).ballots
    counted = sheets.filter(it => it.district == i).sum(it => it.ballots)
    if counted > expected { return none }
    left += expected - counted
  }

  votes = [0, 1, 2].map(i => sheets.sum(it => it.votes[i]))
  votes.find_where(mine => votes.count(other => mine - other > left) == 2)
}

test "the explanation tells of just the calls that a clerk saw withdrawn" (evening: Evening) {
  count = evening.count()
  night = Night(count)
  for from in -1..=5 {
    var withdrawn = List<(Size, Time)>()
    for to in from + 1..=6 {
      if clerks_call(count, to - 1) is some(who) and clerks_call(count, to) != who {
        withdrawn.push((who, to))
      }

      sentences = explain(night, Pair { upper: 2, lower: 0 }, from, to)
      told = sentences.filter(sentence => sentence.contains("withdrawn"))
      (who, time) = withdrawn.last() else {
        expect told.is_empty()
        continue
      }

      sentence = if withdrawn.size == 1 {
        "The call for {count.candidates[who]} was withdrawn at {when(night, time)}."
      } else {
        "{withdrawn.size} calls were withdrawn, the last at {when(night, time)}."
      }

      // Only the sentence about how the call stands at B may follow it.
      after = if clerks_call(count, from) == clerks_call(count, to) { 0 } else { 1 }
      expect told == [sentence] and sentences[sentences.size - 1 - after] == sentence
    }
  }
}

// The reader refuses two rows for the same ballots at one time.
fn without_clashes(rows: [Said]) -> List<Estimate> {
  var kept = List<Estimate>()
  for row in estimates_from(rows) {
    if not kept.any(it => it.since == row.since and it.overlaps(row.kind)) { kept.push(row) }
  }

  kept
}

// The totals that come next after a row of ballots left, among the rows for any of their ballots.
fn totals_after_left(district: District) -> List<Estimate> {
  district.estimates.filter(row => {
    before = district.estimates.last_where(it => it.since < row.since and it.overlaps(row.kind))
    not row.is_left and before?.is_left == true
  })
}

test "a report of ballots left is never the last word once a total has followed it" (
  north: List<Said>,
  south: List<Said>,
) {
  count = count_of([report(0, 0, [1, 0, 0])], without_clashes(north), without_clashes(south))
  night = Night(count)
  for from in -1..=4 {
    for to in from + 1..=5 {
      sentences = explain(night, Pair { upper: 2, lower: 0 }, from, to)
      of_totals = sentences.find_where(sentence => sentence.contains(" expected"))
      of_left = sentences.find_where(sentence => sentence.contains(" left "))
      rows = count.districts.flat_map(it => it.estimates).filter(it => from < it.since <= to)
      last_left = rows.filter(it => it.is_left).map(it => it.since).max()

      for district in count.districts {
        for total in totals_after_left(district).filter(it => from < it.since <= to) {
          at = of_totals else panic("nothing is said of the total at {total.since}")
          latest = district.estimates.last_where(
            it => it.since <= to and it.kind == total.kind and not it.is_left
          )
          figure = words.known(latest?.ballots).lower_ascii()
          expect sentences[at].ends_with(" from {district.name} were given as {figure}.")
            or sentences[at] == "{district.name} revised the ballots that it expected."
            or sentences[at] == "2 districts revised the ballots that they expected."
          if last_left is some(time) and time < total.since { expect of_left == at - 1 }
        }
      }

      // Nor does an older total come after it.
      if last_left is some(time) and of_totals is some(at) and rows.all(it => it.since <= time) {
        expect of_left == at + 1
      }
    }
  }
}
