// Who has finished counting. Reaching a total isn't finishing, since a total is only an estimate.
import ./backlog { Backlog }
import ./count { Time }

// A district has finished when it has nothing left, and says so as a whole or of each kind.
pub fn has_finished(backlog: Backlog, district: Size, time: Time) -> Bool {
  says_so_of_each = every kind in 0..backlog.count.kinds.size {
    says_finished(backlog, district, kind, time)
  }

  says_so = says_finished(backlog, district, none, time)
    or (says_so_of_each and backlog.goes_by_kinds(district, time))
  says_so and backlog.outstanding_in(district, time) == 0
}

// The row in force for one kind, or for the whole district, is of ballots left and leaves none.
pub fn says_finished(backlog: Backlog, district: Size, kind: Size?, time: Time) -> Bool {
  place = backlog.count.districts[district]
  estimate = place.in_force(kind, time) else return false
  place.estimates[estimate].is_left and backlog.left_by(district, estimate, time) == 0
}
