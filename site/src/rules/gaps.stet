// Why nobody knows what a district has left.
import ./backlog { Backlog }
import ./count { Time }
import ./remainder { is_known_in, left_of }

pub type Cause =
  | no_estimate
  | over_expected
  | over_left
  // Some of its kinds of ballot together have more left than the whole district does.
  | over_whole

// With no kind, this is about the whole district.
pub data Gap { district: Size, kind: Size?, cause: Cause }

pub fn gaps_in(backlog: Backlog, district: Size, time: Time) -> List<Gap> {
  // An unknown number always has a reason.
  claim result.is_empty() == is_known_in(backlog.count, district, time)

  if backlog.outstanding_in(district, time) is not none { return [] }

  var gaps = List<Gap>(), silent = List<Gap>(), unfinished = List<Gap>()
  place = backlog.count.districts[district]
  for kind in 0..backlog.count.kinds.size {
    invariant silent.is_empty() == every done in 0..kind { place.in_force(done, time) is not none }
    invariant every done in 0..kind {
      match left_of(backlog.count, district, done, time) {
        some(left) => left == 0 or not unfinished.is_empty()
        none => place.in_force(done, time) is none or not gaps.is_empty()
      }
    }

    estimate = place.in_force(kind, time) else {
      silent.push(Gap { district, kind, cause: :no_estimate })
      continue
    }

    if flaw_in(backlog, district, estimate, time) is some(cause) {
      gaps.push(Gap { district, kind, cause })
    } else if backlog.left_by(district, estimate, time) != 0 {
      unfinished.push(Gap { district, kind, cause: :over_whole })
    }
  }

  // Once the kinds are added up, the whole district's estimate no longer matters.
  if backlog.goes_by_kinds(district, time) { return gaps }
  flaw = match place.in_force(none, time) {
    some(estimate) => flaw_in(backlog, district, estimate, time)
    none => some(Cause.no_estimate)
  }

  match flaw {
    some(:no_estimate) if 0 < silent.size < backlog.count.kinds.size => gaps + silent
    some(cause) => gaps + [Gap { district, kind: none, cause }]
    none => if gaps.is_empty() { unfinished } else { gaps }
  }
}

fn flaw_in(backlog: Backlog, district: Size, estimate: Size, time: Time) -> Cause? {
  if backlog.left_by(district, estimate, time) is not none { return none }
  row = backlog.count.districts[district].estimates[estimate]
  if row.ballots is none { :no_estimate } else if row.is_left { :over_left } else { :over_expected }
}
