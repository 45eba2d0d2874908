// How the race stood at one moment: who led, by how much, and whether they could still be caught.
import ./backlog { Backlog }
import ./count { Count, Pair, Time }
import ./ledger { Ledger }
import ./remainder { fits, is_known_in, left_in, what_fits_is_left }

pub data Lead { leader: Size, votes: Int }

pub data Standing {
  time: Time,
  votes: List<Int>,
  // The ballots that have been counted in all the districts together.
  counted: Int,
  // There's no lead during a tie for first place.
  lead: Lead?,
  // This is none when the number is unknown.
  outstanding: Int?,
}

pub fn Standing.margin(self, pair: Pair) -> Int { @votes[pair.upper] - @votes[pair.lower] }

// The leader, if nobody could catch them, or even draw level, with every outstanding ballot.
pub fn Standing.uncatchable(self) -> Size? {
  lead = try @lead
  if lead.votes > (try @outstanding) { lead.leader } else { none }
}

pub table Reach | label: Str {
  within        | "leads"
  unknown       | "leads, outstanding ballots unknown"
  beyond        | "is beyond reach"
}

pub fn Standing.reach(self) -> Reach {
  if @uncatchable() is not none { return :beyond }
  if @outstanding is none { :unknown } else { :within }
}

pub fn standing_at(ledger: Ledger, time: Time) -> Standing {
  claim is_true_of(result, ledger.count) and result.time == time

  tally = ledger.tally_at(time)
  Standing {
    time,
    votes: tally.votes,
    counted: tally.counted.sum(),
    lead: find_lead(tally.votes),
    outstanding: add_up_outstanding(ledger.backlog, time),
  }
}

fn find_lead(votes: [Int]) -> Lead? {
  require votes.size >= 2
  claim is_lead_of(result, votes)

  var (first, second) = if votes[0] >= votes[1] { (0, 1) } else { (1, 0) }
  for i in 2..votes.size {
    // Of the candidates so far, `first` has the most votes, and `second` the most of the rest.
    invariant votes[second] <= votes[first]
      and every other in 0..i { other == first or votes[other] <= votes[second] }

    if votes[i] > votes[first] {
      (first, second) = (i, first)
    } else if votes[i] > votes[second] {
      second = i
    }
  }

  if votes[first] == votes[second] { return none }
  Lead { leader: first, votes: votes[first] - votes[second] }
}

fn add_up_outstanding(backlog: Backlog, time: Time) -> Int? {
  claim (result is not none) == is_known(backlog.count, time)
  claim if result is some(ballots) { ballots == left_to_count(backlog.count, time) }

  var sum = 0
  for i in 0..backlog.count.districts.size { sum += try backlog.outstanding_in(i, time) }

  sum
}

// Every figure in the standing is what the count's reports and estimates say for its time.
pub spec fn is_true_of(standing: Standing, count: Count) -> Bool {
  districts = range_list(0, count.districts.size)
  time = standing.time
  standing.votes.size == count.candidates.size
    and (every i, votes in standing.votes { votes == count.total(:votes(i), time) })
    and standing.counted == districts.sum(i => count.total(:ballots_in(i), time))
    and is_lead_of(standing.lead, standing.votes)
    and match standing.outstanding {
      some(ballots) => is_known(count, time) and ballots == left_to_count(count, time)
      none => not is_known(count, time)
    }
}

// A lead is over the nearest rival, and there's none only if nobody is ahead of all the others.
spec fn is_lead_of(lead: Lead?, votes: [Int]) -> Bool {
  match lead {
    some(found) => found.leader < votes.size
      and found.votes > 0
      and (every i in 0..votes.size {
        i == found.leader or votes[found.leader] - votes[i] >= found.votes
      })
      and (any i in 0..votes.size { votes[found.leader] - votes[i] == found.votes })
    none => any i in 0..votes.size {
      any j in 0..votes.size {
        i != j and votes[i] == votes[j] and votes.all(other => other <= votes[i])
      }
    }
  }
}

pub spec fn is_known(count: Count, time: Time) -> Bool {
  every i in 0..count.districts.size { is_known_in(count, i, time) }
}

pub spec fn left_to_count(count: Count, time: Time) -> Int {
  range_list(0, count.districts.size).sum(i => left_in(count, i, time))
}

// The chart's line and the explanation's margins are the difference between two totals.
pub proof fn margin_is_true(standing: Standing, count: Count, pair: Pair) {
  require is_true_of(standing, count), max(pair.upper, pair.lower) < count.candidates.size
  claim standing.margin(pair)
    == count.total(:votes(pair.upper), standing.time)
      - count.total(:votes(pair.lower), standing.time)
}

// The brief's rule, in terms of the reports alone. Whatever says "beyond reach" is proved against
// it.
pub spec fn is_beyond_reach(count: Count, candidate: Size, time: Time) -> Bool {
  candidate < count.candidates.size
    and is_known(count, time)
    and every rival in 0..count.candidates.size {
      rival == candidate
        or count.total(:votes(candidate), time) - count.total(:votes(rival), time)
          > left_to_count(count, time)
    }
}

// A lead is called exactly when the outstanding ballots are known, and it exceeds them.
pub proof fn is_called_by_the_rule(standing: Standing, count: Count) {
  require is_true_of(standing, count)
  claim every candidate: Size {
    (standing.uncatchable() == candidate) == is_beyond_reach(count, candidate, standing.time)
  } by {
    if candidate < count.candidates.size { is_called_exactly(standing, count, candidate) }
  }
}

// That claim's step for one candidate.
proof fn is_called_exactly(standing: Standing, count: Count, candidate: Size) {
  require is_true_of(standing, count), candidate < count.candidates.size

  spec time = standing.time
  spec is_clear = every rival, votes in standing.votes {
    rival == candidate or standing.votes[candidate] - votes > left_to_count(count, time)
  }

  claim (standing.uncatchable() == candidate) == (is_known(count, time) and is_clear)
}

// The leader's lane and the table of totals both say this of a standing.
pub proof fn reach_follows_the_rule(standing: Standing, count: Count) {
  require is_true_of(standing, count)
  claim is_fair_reach(standing.lead?.leader, standing.reach(), count, standing.time)

  is_called_by_the_rule(standing, count)
}

pub spec fn is_fair_reach(leader: Size?, reach: Reach, count: Count, time: Time) -> Bool {
  (reach == :unknown) == not is_known(count, time)
    and if reach == :beyond {
      leader is some(who) and is_beyond_reach(count, who, time)
    } else {
      every anyone: Size { not is_beyond_reach(count, anyone, time) }
    }
}

// The harm to rule out is a winner who goes on to lose. Say that each district later hands a rival
// any votes of each kind that keep it within its estimates. The leader still wins.
pub proof fn a_called_lead_holds(
  standing: Standing,
  count: Count,
  rival: Size,
  gains: [List<Int>],
) {
  require is_true_of(standing, count), rival < count.candidates.size
  require gains.size == count.districts.size
  require every i, by_kind in gains { fits(by_kind, count, i, standing.time) }

  claim if standing.uncatchable() is some(leader) and leader != rival {
    standing.votes[rival] + gains.sum(by_kind => by_kind.sum()) < standing.votes[leader]
  }

  if is_known(count, standing.time) {
    prove every i, by_kind in gains { by_kind.sum() <= left_in(count, i, standing.time) } by {
      // No district can hand over more than it's shown to have left.
      what_fits_is_left(by_kind, count, i, standing.time)
    }
  }
}
