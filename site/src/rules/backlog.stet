// What each district has left to count, at any time.
import ./count { Count, Estimate, Report, Time }
import ./entries { Entry, are_entries_of }
import ./remainder {
  counted_against, is_in_doubt, is_known_in, leaves, left_in, left_of, sum_of_kinds, weight,
}

// How many ballots count against an estimate from this time on.
data Step { time: Time, ballots: Int }

pub type Backlog {
  pub readonly count: Count,
  // There's a list of steps for each estimate of each district.
  steps: List<List<List<Step>>>,
}
  claim @steps.size == @count.districts.size
  claim every district, lists in @steps { are_steps_of(lists, @count, district) }

spec fn are_steps_of(lists: [List<Step>], count: Count, district: Size) -> Bool {
  estimates = count.districts[district].estimates
  lists.size == estimates.size and every i, steps in lists {
    are_in_order(steps) and every time: Time {
      height_at(steps, time) == counted_against(count, district, estimates[i], time)
    }
  }
}

spec fn are_in_order(steps: [Step]) -> Bool {
  every i in 1..steps.size { steps[i - 1].time <= steps[i].time }
}

spec fn height_at(steps: [Step], time: Time) -> Int {
  steps.last_where(step => step.time <= time)?.ballots else 0
}

pub fn Backlog.new(take count: Count, entries: [Entry]) -> Backlog {
  proved require are_entries_of(entries, count.reports)
  claim identical(result.count, count)

  histories = histories_of(count)
  steps = List.filled_by(count.districts.size, i => steps_in(count, i, entries, histories))
  Backlog { count, steps }
}

// Each batch's own reports.
fn histories_of(count: Count) -> List<List<Report>> {
  claim are_histories_of(result, count.reports) and result.size == count.batches.size

  var histories = List.filled(count.batches.size, List<Report>())
  for n, report in count.reports {
    invariant are_histories_of(histories, count.reports[..n])

    histories[report.batch].push(report)
  }

  histories
}

spec fn are_histories_of(histories: [List<Report>], reports: [Report]) -> Bool {
  every batch, history in histories {
    every time: Time {
      identical(
        history.last_where(it => it.time <= time),
        reports.last_where(it => it.batch == batch and it.time <= time),
      )
    }
  }
}

fn steps_in(
  count: Count,
  district: Size,
  entries: [Entry],
  histories: [List<Report>],
) -> List<List<Step>> {
  proved require are_entries_of(entries, count.reports)
    and are_histories_of(histories, count.reports)
  claim are_steps_of(result, count, district)

  local = entries.filter(entry => entry.touches(district))
  prove every estimate: Estimate {
    every time: Time {
      gained_by(count, district, estimate, local, time)
        == counted_against(count, district, estimate, time)
    }
  } by {
    gains_add_up(count, district, estimate, entries, time)
  }

  count.districts[district].estimates.map(it => steps_for(count, district, it, local, histories))
}

fn steps_for(
  count: Count,
  district: Size,
  estimate: Estimate,
  entries: [Entry],
  histories: [List<Report>],
) -> List<Step> {
  proved require are_histories_of(histories, count.reports)
  proved require every i in 1..entries.size { entries[i - 1].report.time <= entries[i].report.time }
  claim are_in_order(result)
  claim every time: Time {
    height_at(result, time) == gained_by(count, district, estimate, entries, time)
  }

  var steps = List<Step>(), ballots = 0
  for n, entry in entries {
    invariant steps.size == n and every i, step in steps { step.time == entries[i].report.time }
    invariant ballots == (steps.last()?.ballots else 0)
    invariant every time: Time {
      height_at(steps, time) == gained_by(count, district, estimate, entries[..n], time)
    }

    ballots += weigh(entry.report, estimate, district, histories)
    if entry.replaced is some(replaced) {
      ballots -= weigh(replaced, estimate, district, histories)
    }

    steps.push(Step { time: entry.report.time, ballots })
  }

  steps
}

// How many of a batch's ballots count against an estimate while these figures stand.
fn weigh(report: Report, estimate: Estimate, district: Size, histories: [List<Report>]) -> Int {
  if report.district != district or (estimate.kind else report.kind) != report.kind { return 0 }
  if not estimate.is_left { return report.ballots }
  earlier =
    histories[report.batch].last_where(it => it.time <= estimate.since) else return report.ballots
  report.ballots - earlier.ballots
}

// A district that has counted more than an estimate allows has shown it to be wrong. Nobody knows
// how many more it has, so the number is unknown, and not zero or negative.
pub fn Backlog.left_by(self, district: Size, estimate: Size, time: Time) -> Int? {
  claim result == leaves(@count, district, @count.districts[district].estimates[estimate], time)

  allowed = try @count.districts[district].estimates[estimate].ballots
  counted = ballots_at(@steps[district][estimate], time)
  if counted <= allowed { allowed - counted } else { none }
}

fn ballots_at(steps: [Step], time: Time) -> Int {
  proved require are_in_order(steps)
  claim result == height_at(steps, time)

  taken = steps.partition_point(step => step.time <= time)
  if taken == 0 { 0 } else { steps[taken - 1].ballots }
}

pub fn Backlog.outstanding_in(self, district: Size, time: Time) -> Int? {
  claim (result is not none) == is_known_in(@count, district, time)
  claim if result is some(ballots) { ballots == left_in(@count, district, time) }

  place = @count.districts[district]

  // This runs for each district at each moment, and most have no kinds to go through.
  if place.estimates.all(estimate => estimate.kind is none) {
    return @left_by(district, try place.in_force(none, time), time)
  }

  kinds = @add_up_kinds(district, time)
  if kinds.is_in_doubt { return none }
  if kinds.is_whole_district { return kinds.left }
  whole = try @left_by(district, try place.in_force(none, time), time)
  if kinds.left <= whole { whole } else { none }
}

// Whether a district's number is the sum of its kinds, and not what its whole estimate leaves.
pub fn Backlog.goes_by_kinds(self, district: Size, time: Time) -> Bool {
  claim result == remainder.goes_by_kinds(@count, district, time)

  @add_up_kinds(district, time).is_whole_district
}

// What the estimates for a district's kinds leave. It's in doubt if any of them is unknown.
data SumOfKinds { left: Int, is_in_doubt: Bool, is_whole_district: Bool }

// This gives the sum and what it covers together, since a second pass slows a large count.
fn Backlog.add_up_kinds(self, district: Size, time: Time) -> SumOfKinds {
  claim result.left == sum_of_kinds(@count, district, time)
  claim result.is_in_doubt
    == any kind in 0..@count.kinds.size { is_in_doubt(@count, district, kind, time) }
  claim result.is_whole_district == remainder.goes_by_kinds(@count, district, time)

  place = @count.districts[district]
  var left = 0, has_doubt = false, has_every_kind = true
  for kind in 0..@count.kinds.size {
    invariant left == range_list(0, kind).sum(done => left_of(@count, district, done, time) else 0)
    invariant has_doubt == any done in 0..kind { is_in_doubt(@count, district, done, time) }
    invariant has_every_kind == every done in 0..kind { place.in_force(done, time) is not none }

    if place.in_force(kind, time) is some(estimate) {
      if @left_by(district, estimate, time) is some(ballots) {
        left += ballots
      } else {
        has_doubt = true
      }
    } else {
      has_every_kind = false
    }
  }

  // A kind that the district hasn't mentioned may have any number left. And where only one kind is
  // named, the whole district's estimate may be all that tells of the others.
  is_whole_district =
    has_every_kind and (@count.kinds.size > 1 or place.in_force(none, time) is none)
  SumOfKinds { left, is_in_doubt: has_doubt, is_whole_district }
}

spec fn gain(count: Count, district: Size, estimate: Estimate, entry: Entry) -> Int {
  weight(count, district, estimate, entry.report)
    - weight(count, district, estimate, entry.replaced)
}

spec fn gained_by(
  count: Count,
  district: Size,
  estimate: Estimate,
  entries: [Entry],
  time: Time,
) -> Int {
  entries.sum(entry => if entry.report.time <= time {
    gain(count, district, estimate, entry)
  } else {
    0
  })
}

// Adding up a district's own entries gives the same as weighing the figures that stand.
proof fn gains_add_up(
  count: Count,
  district: Size,
  estimate: Estimate,
  entries: [Entry],
  time: Time,
) {
  require are_entries_of(entries, count.reports)
  claim gained_by(count, district, estimate, entries.filter(entry => entry.touches(district)), time)
    == counted_against(count, district, estimate, time)

  gains_telescope(count, district, estimate, entries, time, entries.size)
}

spec fn standing_among(reports: [Report], batch: Int, time: Time) -> Report? {
  reports.last_where(report => report.batch == batch and report.time <= time)
}

// Each correction takes out just what the batch's previous report put in.
proof fn gains_telescope(
  count: Count,
  district: Size,
  estimate: Estimate,
  entries: [Entry],
  time: Time,
  n: Int,
) {
  require are_entries_of(entries, count.reports), 0 <= n <= entries.size

  spec batches = range_list(0, count.batches.size)
  claim gained_by(count, district, estimate, entries[..n], time) == batches.sum(
    i => weight(count, district, estimate, standing_among(count.reports[..n], i, time))
  )

  if n > 0 {
    gains_telescope(count, district, estimate, entries, time, n - 1)
    sum_differs_at(
      batches,
      count.reports[n - 1].batch,
      i => weight(count, district, estimate, standing_among(count.reports[..n], i, time)),
      i => weight(count, district, estimate, standing_among(count.reports[..n - 1], i, time)),
    )
  }
}
