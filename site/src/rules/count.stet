// What was reported during a count, and what the totals mean. The spec functions here are the
// plain definitions that the faster code in the other files is proved against.

// Seconds on the clock of the counting hall. Only differences and the time of day matter.
pub type Time = Int

// The limit is far above any city's turnout, and keeps every sum exact.
pub type Ballots = Int where 0 <= it <= 999_999_999

// A batch's figures, either as they were first reported or as they were corrected. The batch, the
// district and the kind of ballot are positions in the Count's lists.
pub data Report {
  time: Time,
  batch: Size,
  district: Size,
  kind: Size,
  votes: List<Ballots>,
  // This includes blank and spoiled ballots, which have been counted but are nobody's votes.
  ballots: Ballots,
  note: Text = "",
} where votes.sum(each => each) <= ballots

pub fn Report.votes_for(self, candidate: Size) -> Ballots { @votes.get(candidate) else 0 }

// Two candidates to compare. A margin is positive when the upper one has more votes.
pub data Pair { upper: Size, lower: Size }

// Something about a report that can be added up over a count.
pub type Measure =
  | votes(candidate: Size)
  | ballots_in(district: Size)
  | margin(pair: Pair)
  // With no district, or no kind, this takes in all of them.
  | margin_in(pair: Pair, district: Size?, kind: Size?)

pub fn Report.amount(self, measure: Measure) -> Int {
  claim result == worth(self, measure)

  match measure {
    :votes(candidate) => @votes_for(candidate)
    :ballots_in(district) => if district == @district { @ballots } else { 0 }
    :margin(pair) => @votes_for(pair.upper) - @votes_for(pair.lower)
    :margin_in(pair, district, kind)
      if (district else @district) == @district and (kind else @kind) == @kind =>
        @votes_for(pair.upper) - @votes_for(pair.lower)
    :margin_in(_, _, _) => 0
  }
}

// A batch that hasn't been reported adds nothing.
pub fn amount_of(report: Report?, measure: Measure) -> Int {
  claim result == worth(report, measure)

  if report is some(found) { found.amount(measure) } else { 0 }
}

// The time of an estimate that was given with none.
pub const from_the_start = Int.min_value()

// A row of expected ballots. With no `ballots`, it says that nobody knows.
pub data Estimate {
  since: Time = from_the_start,
  ballots: Ballots?,
  // The ballots are those that remain after the reports up to `since`, and not a total.
  is_left: Bool = false,
  // With no kind of ballot, it covers the whole district.
  kind: Size? = none,
}

// Whether this covers any of the ballots of a kind, or with none, any of the district's.
pub fn Estimate.overlaps(self, kind: Size?) -> Bool {
  @kind is none or kind is none or @kind == kind
}

pub data District { name: Text, estimates: List<Estimate> = [] }
  where every i in 1..estimates.size { estimates[i - 1].since <= estimates[i].since }

// The latest estimate that had been made by a time, or none if the number was unknown then. This is
// all that matters in a district whose estimates are totals with no kind.
pub spec fn District.expected_at(self, time: Time) -> Ballots? {
  claim if @estimates.all(estimate => estimate.since > time) { result is none }
  claim every i, estimate in @estimates {
    if estimate.since <= time and @estimates[i + 1..].all(later => later.since > time) {
      result == estimate.ballots
    }
  }

  (try @estimates.last_where(estimate => estimate.since <= time)).ballots
}

// The position of the estimate that's in force for one kind of ballot, or for the whole district.
// One for the whole district replaces all the earlier ones.
pub fn District.in_force(self, kind: Size?, time: Time) -> Size? {
  claim if result is some(i) { i < @estimates.size }
  claim every i, estimate in @estimates {
    (result == i)
      == (estimate.kind == kind and estimate.since <= time and every j in i + 1..@estimates.size {
        @estimates[j].since > time
          or (@estimates[j].kind is not none and @estimates[j].kind != kind)
      })
  }

  latest =
    try @estimates.find_last_where(it => it.since <= time and (it.kind is none or it.kind == kind))
  if @estimates[latest].kind == kind { latest } else { none }
}

// A batch's district is the one that first reported it. If another batch has the same name, that
// district is what tells them apart.
pub data Batch { name: Text, district: Size, is_shared: Bool = false }

pub data Count {
  candidates: List<Text>,
  districts: List<District>,
  kinds: List<Text>,
  batches: List<Batch>,
  reports: List<Report>,
  // Without dates, a time's day is only election day or the next.
  has_dates: Bool = false,
}
  where candidates.size >= 2
    and kinds.size >= 1
    and districts.all(district => district.estimates.all(it => (it.kind else 0) < kinds.size))
    and batches.all(batch => batch.district < districts.size)
    and is_in_order(reports)
    and every report in reports {
      report.batch < batches.size
        and report.district < districts.size
        and report.kind < kinds.size
        and report.votes.size == candidates.size
    }

pub fn is_in_order(reports: [Report]) -> Bool {
  every i in 1..reports.size { reports[i - 1].time <= reports[i].time }
}

// The figures that stand for a batch at a time are the last that were reported by then.
pub spec fn Count.standing_report(self, batch: Int, time: Time) -> Report? {
  @reports.last_where(report => report.batch == batch and report.time <= time)
}

// A total takes each batch once, with the figures that stand for it.
pub spec fn Count.total(self, measure: Measure, time: Time) -> Int {
  range_list(0, @batches.size).sum(batch => worth(@standing_report(batch, time), measure))
}

// What a batch's figures are worth to a total. This reads their fields for itself, and must never
// call `Report.amount` or its helpers, or a slip there would be on both sides of every proof.
pub spec fn worth(figures: Report?, measure: Measure) -> Int {
  report = figures else return 0
  match measure {
    :votes(candidate) => votes_in(report, candidate)
    :ballots_in(district) => if report.district == district { report.ballots } else { 0 }
    :margin(pair) => votes_in(report, pair.upper) - votes_in(report, pair.lower)
    :margin_in(pair, district, kind) => {
      if district is some(wanted) and report.district != wanted { return 0 }
      if kind is some(wanted) and report.kind != wanted { return 0 }
      votes_in(report, pair.upper) - votes_in(report, pair.lower)
    }
  }
}

spec fn votes_in(report: Report, candidate: Size) -> Int {
  if candidate < report.votes.size { report.votes[candidate] } else { 0 }
}

// One harm is a ballot that's lost or counted twice, as when a correction refiles its batch. Over
// all the districts, each batch's ballots are counted just once.
pub proof fn each_ballot_counts_once(count: Count, time: Time) {
  spec districts = range_list(0, count.districts.size)
  claim districts.sum(i => count.total(:ballots_in(i), time))
    == range_list(0, count.batches.size).sum(i => ballots_of(count.standing_report(i, time)))

  first_batches_count_once(count, time, count.batches.size)
}

spec fn counted_in_first(count: Count, time: Time, n: Size, district: Size) -> Int {
  range_list(0, n).sum(batch => worth(count.standing_report(batch, time), :ballots_in(district)))
}

proof fn first_batches_count_once(count: Count, time: Time, n: Size) {
  spec districts = range_list(0, count.districts.size)
  claim districts.sum(i => counted_in_first(count, time, n, i))
    == range_list(0, n).sum(batch => ballots_of(count.standing_report(batch, time)))

  if n > 0 {
    last = count.standing_report(n - 1, time)
    first_batches_count_once(count, time, n - 1)
    is_in_one_district(last, count.districts.size)
    prove every i in districts {
      counted_in_first(count, time, n, i)
        == counted_in_first(count, time, n - 1, i) + worth(last, :ballots_in(i))
    }
  }
}

spec fn ballots_of(figures: Report?) -> Int { figures?.ballots else 0 }

proof fn is_in_one_district(figures: Report?, districts: Size) {
  require if figures is some(report) { report.district < districts }
  claim range_list(0, districts).sum(i => worth(figures, :ballots_in(i))) == ballots_of(figures)
}

// Another is a total that no ballots could have made, however many corrections there have been.
pub proof fn votes_come_from_ballots(count: Count, candidate: Size, time: Time) {
  claim 0
    <= count.total(:votes(candidate), time)
    <= range_list(0, count.districts.size).sum(i => count.total(:ballots_in(i), time))

  each_ballot_counts_once(count, time)
  sum_le(
    range_list(0, count.batches.size),
    batch => worth(count.standing_report(batch, time), :votes(candidate)),
    batch => ballots_of(count.standing_report(batch, time)),
  )
}
