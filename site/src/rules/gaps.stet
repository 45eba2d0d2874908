// Why nobody knows what a district has left.
import ./backlog { Backlog }
import ./count { Time }

pub type Cause =
  | no_estimate
  | over_expected
  | over_left
  // Some of its kinds of ballot together have more left than the whole district does.
  | over_whole

// With no kind, this is about the whole district.
pub data Gap { district: Size, kind: Size?, cause: Cause }

pub fn gaps_in(backlog: Backlog, district: Size, time: Time) -> List<Gap> {
  if backlog.outstanding_in(district, time) is not none { return [] }

  var gaps = List<Gap>(), silent = List<Gap>(), unfinished = List<Gap>()
  place = backlog.count.districts[district]
  for kind in 0..backlog.count.kinds.size {
    estimate = place.in_force(kind, time) else {
      silent.push(Gap { district, kind, cause: :no_estimate })
      continue
    }

    if flaw_in(backlog, district, estimate, time) is some(cause) {
      gaps.push(Gap { district, kind, cause })
    } else if backlog.left_by(district, estimate, time) != 0 {
      unfinished.push(Gap { district, kind, cause: :over_whole })
    }
  }

  // Once every kind has an estimate, the whole district's no longer matters.
  if silent.is_empty() { return gaps }
  flaw = match place.in_force(none, time) {
    some(estimate) => flaw_in(backlog, district, estimate, time)
    none => some(Cause.no_estimate)
  }

  match flaw {
    some(:no_estimate) if silent.size < backlog.count.kinds.size => gaps + silent
    some(cause) => gaps + [Gap { district, kind: none, cause }]
    none => if gaps.is_empty() { unfinished } else { gaps }
  }
}

fn flaw_in(backlog: Backlog, district: Size, estimate: Size, time: Time) -> Cause? {
  if backlog.left_by(district, estimate, time) is not none { return none }
  row = backlog.count.districts[district].estimates[estimate]
  if row.ballots is none { :no_estimate } else if row.is_left { :over_left } else { :over_expected }
}
