// What the editor understood, so that a stray column or a misread time shows before it's charted.
import ../clock
import ../rules/backlog { Backlog }
import ../rules/count { Count }
import ../rules/entries { link_corrections }
import ../words { listed, many, why_unknown }

pub fn describe(count: Count) -> Text {
  first = count.reports.first() else return ""
  last = count.reports[count.reports.size - 1]
  later = match last.time.floor_div(clock.day) - first.time.floor_div(clock.day) {
    0 => ""
    1 => " the next day"
    days => ", {days} days later"
  }

  corrections = many(count.reports.size - count.batches.size, "correction", "corrections")
  "{many(count.batches.size, "batch", "batches")} and {corrections}, "
    + "from {clock.time_of_day(first.time)} to {clock.time_of_day(last.time)}{later}. "
    + "The tables name {many(count.districts.size, "district", "districts")}. "
    + "Candidates: {count.candidates.join(", ")}."
}

// A district that's spelled in two ways shows up as both of these.
pub fn doubts_about(count: Count) -> List<Text> {
  reporting = Set.of(count.reports.map(report => report.district))
  var unreported = List<Text>()
  for i, district in count.districts {
    if not reporting.has(i) { unreported.push(district.name) }
  }

  var doubts = why_unknown(Backlog(count, link_corrections(count)), Int.max_value())
    .map(clause => "{clause}, so the result can't be called.")
  if not unreported.is_empty() { doubts.push("There's no batch from {listed(unreported)}.") }
  if count.has_dates { doubts } else { doubts + doubts_about_days(count) }
}

// From this hour on, a time that's read as the next day's may have been meant for election day.
const next_morning = clock.day + 6 * clock.hour

fn doubts_about_days(count: Count) -> List<Text> {
  var doubts = List<Text>()
  if count.reports.all(report => report.time >= clock.day) {
    doubts.push(
      "Every report is read as the day after the election. Write an evening time as 21:05 or 9:05 pm."
    )
  }

  // Ballots left are reported during the count, so a morning time is no surprise there.
  late = count.districts.filter(district => {
    district.estimates.any(it => it.since >= next_morning and not it.is_left)
  })

  if not late.is_empty() {
    doubts.push(
      "The daytime estimate for {listed(late.map(it => it.name))} is read as the day after the election. "
        + "Give no time to one from before the count."
    )
  }

  doubts
}
