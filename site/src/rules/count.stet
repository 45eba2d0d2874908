// What was reported during a count, and what the totals mean. The spec functions here are the
// plain definitions that the faster code in the other files is proved against.

// Seconds on the clock of the counting hall. Only differences and the time of day matter.
pub type Time = Int

// The limit is far above any city's turnout, and keeps every sum exact.
pub type Ballots = Int where 0 <= it <= 999_999_999

// A batch's figures, either as they were first reported or as they were corrected. The batch, the
// district and the kind of ballot are positions in the Count's lists.
pub data Report {
  time: Time,
  batch: Size,
  district: Size,
  kind: Size,
  votes: List<Ballots>,
  // This includes blank and spoiled ballots, which have been counted but are nobody's votes.
  ballots: Ballots,
  note: Text = "",
} where votes.sum(each => each) <= ballots

pub fn Report.votes_for(self, candidate: Size) -> Ballots { @votes.get(candidate) else 0 }

// Two candidates to compare. A margin is positive when the upper one has more votes.
pub data Pair { upper: Size, lower: Size }

// Something about a report that can be added up over a count.
pub type Measure =
  | votes(candidate: Size)
  | ballots_in(district: Size)
  | margin(pair: Pair)
  | margin_in(pair: Pair, district: Size, kind: Size)

pub fn Report.amount(self, measure: Measure) -> Int {
  match measure {
    :votes(candidate) => @votes_for(candidate)
    :ballots_in(district) => if district == @district { @ballots } else { 0 }
    :margin(pair) => @votes_for(pair.upper) - @votes_for(pair.lower)
    :margin_in(pair, district, kind) if district == @district and kind == @kind =>
      @votes_for(pair.upper) - @votes_for(pair.lower)
    :margin_in(_, _, _) => 0
  }
}

// A batch that hasn't been reported adds nothing.
pub fn amount_of(report: Report?, measure: Measure) -> Int {
  if report is some(found) { found.amount(measure) } else { 0 }
}

// The time of an estimate that was given with none.
pub const from_the_start = Int.min_value()

// How many ballots a district expects in all. With no `ballots`, it says that nobody knows.
pub data Estimate { since: Time = from_the_start, ballots: Ballots? }

pub data District { name: Text, estimates: List<Estimate> = [] }
  where every i in 1..estimates.size { estimates[i - 1].since <= estimates[i].since }

// The latest estimate that had been made by a time, or none if the number was unknown then.
pub fn District.expected_at(self, time: Time) -> Ballots? {
  claim if @estimates.all(estimate => estimate.since > time) { result is none }
  claim every i, estimate in @estimates {
    if estimate.since <= time and @estimates[i + 1..].all(later => later.since > time) {
      result == estimate.ballots
    }
  }

  (try @estimates.last_where(estimate => estimate.since <= time)).ballots
}

pub data Count {
  candidates: List<Text>,
  districts: List<District>,
  kinds: List<Text>,
  batches: List<Text>,
  reports: List<Report>,
}
  where candidates.size >= 2 and is_in_order(reports) and every report in reports {
    report.batch < batches.size
      and report.district < districts.size
      and report.kind < kinds.size
      and report.votes.size == candidates.size
  }

pub fn is_in_order(reports: [Report]) -> Bool {
  every i in 1..reports.size { reports[i - 1].time <= reports[i].time }
}

// The figures that stand for a batch at a time are the last that were reported by then.
pub spec fn Count.standing_report(self, batch: Int, time: Time) -> Report? {
  @reports.last_where(report => report.batch == batch and report.time <= time)
}

// A total takes each batch once, with the figures that stand for it.
pub spec fn Count.total(self, measure: Measure, time: Time) -> Int {
  range_list(0, @batches.size).sum(batch => amount_of(@standing_report(batch, time), measure))
}
