// What each district has left to count, at any time.
import ./count { Count, Estimate, Report, Time }
import ./ledger { Entry, link_corrections }

// How many ballots count against an estimate from this time on.
data Step { time: Time, ballots: Int }

pub type Backlog {
  pub readonly count: Count,
  // There's a list of steps for each estimate of each district.
  steps: List<List<List<Step>>>,
}

pub fn Backlog.new(take count: Count) -> Backlog {
  entries = link_corrections(count)
  histories = histories_of(count)
  steps = List.filled_by(count.districts.size, district => {
    local = entries.filter(entry => entry.touches(district))
    count.districts[district].estimates.map(
      estimate => steps_for(estimate, district, local, histories)
    )
  })

  Backlog { count, steps }
}

// Each batch's own reports.
fn histories_of(count: Count) -> List<List<Report>> {
  var histories = List.filled(count.batches.size, List<Report>())
  for report in count.reports { histories[report.batch].push(report) }

  histories
}

fn steps_for(
  estimate: Estimate,
  district: Size,
  entries: [Entry],
  histories: [List<Report>],
) -> List<Step> {
  var steps = List<Step>(), ballots = 0
  for entry in entries {
    ballots += weigh(entry.report, estimate, district, histories)
    if entry.replaced is some(replaced) {
      ballots -= weigh(replaced, estimate, district, histories)
    }

    steps.push(Step { time: entry.report.time, ballots })
  }

  steps
}

// How many of a batch's ballots count against an estimate while these figures stand.
fn weigh(report: Report, estimate: Estimate, district: Size, histories: [List<Report>]) -> Int {
  if report.district != district or (estimate.kind else report.kind) != report.kind { return 0 }
  if not estimate.is_left { return report.ballots }
  earlier =
    histories[report.batch].last_where(it => it.time <= estimate.since) else return report.ballots
  report.ballots - earlier.ballots
}

// A district that has counted more than an estimate allows has shown it to be wrong. Nobody knows
// how many more it has, so the number is unknown, and not zero or negative.
pub fn Backlog.left_by(self, district: Size, estimate: Size, time: Time) -> Int? {
  allowed = try @count.districts[district].estimates[estimate].ballots
  counted = ballots_at(@steps[district][estimate], time)
  if counted <= allowed { allowed - counted } else { none }
}

fn ballots_at(steps: [Step], time: Time) -> Int {
  taken = steps.partition_point(step => step.time <= time)
  if taken == 0 { 0 } else { steps[taken - 1].ballots }
}

// A district's kinds are added up only once each has an estimate, since a kind that it hasn't
// mentioned may have any number left.
pub fn Backlog.outstanding_in(self, district: Size, time: Time) -> Int? {
  place = @count.districts[district]

  // This runs for each district at each moment, and most have no kinds to go through.
  if place.estimates.all(estimate => estimate.kind is none) {
    return @left_by(district, try place.in_force(none, time), time)
  }

  var by_kind = 0, has_every_kind = true
  for kind in 0..@count.kinds.size {
    match place.in_force(kind, time) {
      some(estimate) => by_kind += try @left_by(district, estimate, time)
      none => has_every_kind = false
    }
  }

  if has_every_kind { return by_kind }
  whole = try @left_by(district, try place.in_force(none, time), time)
  if by_kind <= whole { whole } else { none }
}
