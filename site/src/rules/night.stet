// The whole count as a list of moments, one for each time at which something was reported. Reports
// that share a time make one moment, so that a lead is never judged on half of them.
import ./count { Count, Measure, Pair, Time, from_the_start }
import ./ledger { Ledger }
import ./remainder { is_known_in, left_in, only_news_moves_a_district }
import ./standing {
  Standing, is_beyond_reach, is_called_by_the_rule, is_known, is_true_of, left_to_count,
  standing_at,
}

const quarter_hour = 15 * 60

pub type Night { pub readonly ledger: Ledger, pub readonly moments: List<Standing> }
  claim @moments.size >= 1
  claim every moment in @moments { is_true_of(moment, @ledger.count) }
  claim every i in 1..@moments.size { @moments[i - 1].time < @moments[i].time }
  claim has_all_news(@moments.map(moment => moment.time), @ledger.count)
  claim is_before_all_news(@moments[0].time, @ledger.count)

// Each time at which a report or an estimate came in is among these.
spec fn has_all_news(times: [Time], count: Count) -> Bool {
  (every report in count.reports { times.has(report.time) }) and every district in count.districts {
    every estimate in district.estimates {
      estimate.since == from_the_start or times.has(estimate.since)
    }
  }
}

spec fn is_before_all_news(time: Time, count: Count) -> Bool {
  (every report in count.reports { time < report.time }) and every district in count.districts {
    every estimate in district.estimates {
      estimate.since == from_the_start or time < estimate.since
    }
  }
}

pub fn Night.new(take count: Count) -> Night {
  claim identical(result.ledger.count, count)

  times = moment_times(count)
  ledger = Ledger(count)
  moments = times.map(time => standing_at(ledger, time))
  Night { ledger, moments }
}

fn moment_times(count: Count) -> List<Time> {
  claim result.size >= 1 and every i in 1..result.size { result[i - 1] < result[i] }
  claim has_all_news(result, count) and is_before_all_news(result[0], count)

  news = news_times(count).sorted()
  opening = ((news.first() else 0) - 1).floor_div(quarter_hour) * quarter_hour
  var times: List<Time> = [opening]
  for i, time in news {
    invariant times.size >= 1 and every done in news[..i] { times.has(done) }
    invariant i == 0 or times[times.size - 1] == news[i - 1]

    if time > times[times.size - 1] { times.push(time) }
  }

  times
}

fn news_times(count: Count) -> List<Time> {
  claim has_all_news(result, count)

  var times = count.reports.map(report => report.time)
  for district in count.districts {
    for estimate in district.estimates {
      if estimate.since != from_the_start { times.push(estimate.since) }
    }
  }

  times
}

pub fn Night.count(self) -> read Count { @ledger.count }

pub fn Night.opening(self) -> read Standing { @moments[0] }

pub fn Night.closing(self) -> read Standing { @moments[@moments.size - 1] }

// The position of the last moment at or before a time, or of the first if there's none.
pub fn Night.moment_at(self, time: Time) -> Size {
  claim result < @moments.size
  claim every i in 1..@moments.size { (i <= result) == (@moments[i].time <= time) }

  max(@moments.partition_point(moment => moment.time <= time), 1) - 1
}

// The two candidates who finished with the most votes.
pub fn Night.top_two(self) -> Pair {
  votes = @closing().votes
  ranked = List.filled_by(votes.size, i => i).sorted_by(i => -votes[i])
  Pair { upper: ranked[0], lower: ranked[1] }
}

// The moment from which one leader has been out of reach without a break, up to the latest report.
pub fn Night.decided_at(self) -> Size? {
  spec winner = @closing().uncatchable()
  claim (result is none) == (winner is none)
  claim if result is some(first) {
    first < @moments.size
      and (every i in first..@moments.size { @moments[i].uncatchable() == winner })
      and (first == 0 or @moments[first - 1].uncatchable() != winner)
  }

  leader = try @closing().uncatchable()
  still_open = @moments.find_last_where(moment => moment.uncatchable() != leader) else return 0
  still_open + 1
}

// At any time at all, even before the night opens, `moment_at` finds the true state of the count.
pub proof fn moment_at_is_true(night: Night, time: Time) {
  spec moment = night.moments[night.moment_at(time)]
  claim is_true_of(Standing { ..moment, time }, night.ledger.count)

  prove every i in 1..night.moments.size {
    (night.moments[i].time <= moment.time) == (night.moments[i].time <= time)
  }

  only_news_matters(night.ledger.count, moment, time)
}

proof fn only_news_matters(count: Count, standing: Standing, time: Time) {
  spec since = standing.time

  require is_true_of(standing, count)
  require every report in count.reports { (report.time <= since) == (report.time <= time) }
  require every district in count.districts {
    every estimate in district.estimates { (estimate.since <= since) == (estimate.since <= time) }
  }

  claim is_true_of(Standing { ..standing, time }, count)

  prove every batch: Int {
    identical(count.standing_report(batch, since), count.standing_report(batch, time))
  }

  prove every measure: Measure { count.total(measure, since) == count.total(measure, time) }

  prove every i in 0..count.districts.size {
    is_known_in(count, i, since) == is_known_in(count, i, time)
      and left_in(count, i, since) == left_in(count, i, time)
  } by {
    only_news_moves_a_district(count, i, since, time)
  }
}

// The candidate is beyond reach at every second from this one on, and wasn't a second earlier.
pub spec fn is_decided_at(count: Count, winner: Size, since: Time) -> Bool {
  (every time: Time {
    if time >= since { is_beyond_reach(count, winner, time) }
  })
    and (every time: Time {
      if time + 1 == since { not is_beyond_reach(count, winner, time) }
    })
}

// The marker is neither early nor late.
pub proof fn the_marker_is_exact(night: Night) {
  claim if night.decided_at() is some(first) {
    night.closing().uncatchable() is some(winner)
      and is_decided_at(night.ledger.count, winner, night.moments[first].time)
  }

  count = night.ledger.count
  opens_on_nothing(night)
  if night.decided_at() is some(first) and night.closing().uncatchable() is some(winner) {
    since = night.moments[first].time
    prove every time: Time {
      if time >= since { is_beyond_reach(count, winner, time) }
    } by {
      a_marked_call_holds(night, time)
    }

    prove every time: Time {
      if time + 1 == since { not is_beyond_reach(count, winner, time) }
    } by {
      if time + 1 == since {
        // Nothing is called at the opening, so there's a moment before the marker's.
        prove night.moment_at(time) == first - 1
        moment_at_is_true(night, time)
        is_called_by_the_rule(Standing { ..night.moments[first - 1], time }, count)
      }
    }
  }
}

// A step of `the_marker_is_exact`: its candidate is beyond reach at every second from then on.
proof fn a_marked_call_holds(night: Night, time: Time) {
  claim if night.decided_at() is some(first) and night.moments[first].time <= time {
    night.closing().uncatchable() is some(winner)
      and is_beyond_reach(night.ledger.count, winner, time)
  }

  moment_at_is_true(night, time)
}

// The headline and the totals beside it leave out no report or revision.
pub proof fn closes_on_everything(night: Night) {
  spec last = night.closing().time
  claim every report in night.ledger.count.reports { report.time <= last }
  claim every district in night.ledger.count.districts {
    every estimate in district.estimates { estimate.since <= last }
  }
}

// The chart starts from nothing, so no lead or call is there from the start.
pub proof fn opens_on_nothing(night: Night) {
  spec opening = night.moments[0]
  claim opening.counted == 0 and opening.votes.all(votes => votes == 0) and opening.lead is none

  count = night.ledger.count
  prove every measure: Measure { count.total(measure, opening.time) == 0 }
}

// A turning point of the night. Each names a candidate.
pub type Event = takes_lead(Size) | out_of_reach(Size) | call_withdrawn(Size)
pub data Turn { moment: Size, event: Event }

// The first lead of the night isn't a turn, and nor is one that's regained after only a tie.
pub fn Night.turns(self) -> List<Turn> {
  claim every turn in result { happens(self, turn.event, turn.moment) }
  claim every turn: Turn {
    if happens(self, turn.event, turn.moment) { result.has(turn) }
  }

  claim every i in 1..result.size { result[i - 1].moment <= result[i].moment }

  var turns = List<Turn>()
  var last_leader: Size? = none
  proof opens_on_nothing(self)
  for moment in 1..@moments.size {
    // A tie leaves this as it was.
    invariant last_leader == last_leader_in(@moments[..moment])
    invariant every turn: Turn {
      if turn.moment < moment and happens(self, turn.event, turn.moment) { turns.has(turn) }
    }

    turns += @events_at(moment, last_leader).map(event => Turn { moment, event })
    if @moments[moment].lead is some(lead) { last_leader = lead.leader }
  }

  turns
}

fn Night.events_at(self, moment: Size, last_leader: Size?) -> List<Event> {
  proved require 1 <= moment < @moments.size and last_leader == last_leader_in(@moments[..moment])
  claim every event: Event { result.has(event) == happens(self, event, moment) }

  proof is_called_by_the_rule(@moments[moment - 1], @ledger.count)
  proof is_called_by_the_rule(@moments[moment], @ledger.count)
  var events = List<Event>()
  was_called = @moments[moment - 1].uncatchable()
  is_called = @moments[moment].uncatchable()
  if was_called != is_called and was_called is some(candidate) {
    events.push(:call_withdrawn(candidate))
  }

  if @moments[moment].lead is some(lead) and last_leader is some(last) and last != lead.leader {
    events.push(:takes_lead(lead.leader))
  }

  if was_called != is_called and is_called is some(candidate) {
    events.push(:out_of_reach(candidate))
  }

  events
}

pub spec fn happens(night: Night, event: Event, moment: Size) -> Bool {
  if not (1 <= moment < night.moments.size) { return false }
  count = night.ledger.count
  (before, now) = (night.moments[moment - 1].time, night.moments[moment].time)
  match event {
    :out_of_reach(who) =>
      is_beyond_reach(count, who, now) and not is_beyond_reach(count, who, before)
    :call_withdrawn(who) =>
      is_beyond_reach(count, who, before) and not is_beyond_reach(count, who, now)
    :takes_lead(who) => night.moments[moment].lead?.leader == who
      and last_leader_in(night.moments[..moment]) is some(former)
      and former != who
  }
}

spec fn last_leader_in(moments: [Standing]) -> Size? {
  moments.last_where(moment => moment.lead is not none)?.lead?.leader
}

pub data Withdrawal { candidate: Size, time: Time }

// The calls that were withdrawn after one time, up to and including another.
pub fn Night.withdrawals(self, from: Time, to: Time) -> List<Withdrawal> {
  claim every it: Withdrawal {
    result.has(it)
      == (from < it.time <= to and is_withdrawn_at(@ledger.count, it.candidate, it.time))
  }

  prove every it: Withdrawal {
    is_withdrawn_at(@ledger.count, it.candidate, it.time)
      == (@moments[@moment_at(it.time)].time == it.time
        and happens(self, :call_withdrawn(it.candidate), @moment_at(it.time)))
  } by {
    withdrawals_are_turns(self, it.candidate, it.time)
  }

  @turns().filter_map(turn => {
    time = @moments[turn.moment].time
    if turn.event is :call_withdrawn(candidate) and from < time <= to {
      some(Withdrawal { candidate, time })
    } else {
      none
    }
  })
}

// A call is only ever withdrawn at a moment, since nothing changes between them.
proof fn withdrawals_are_turns(night: Night, who: Size, time: Time) {
  spec moment = night.moment_at(time)
  claim is_withdrawn_at(night.ledger.count, who, time)
    == (night.moments[moment].time == time and happens(night, :call_withdrawn(who), moment))

  count = night.ledger.count
  moment_at_is_true(night, time)
  is_called_by_the_rule(Standing { ..night.moments[moment], time }, count)
  if time > Int.min_value() {
    before = night.moments[night.moment_at(time - 1)]
    is_called_by_the_rule(Standing { ..before, time: time - 1 }, count)
    is_called_by_the_rule(before, count)
  }
}

// The candidate was beyond reach a second before this one, and now isn't.
pub spec fn is_withdrawn_at(count: Count, who: Size, time: Time) -> Bool {
  not is_beyond_reach(count, who, time)
    and any before: Time { before + 1 == time and is_beyond_reach(count, who, before) }
}
