import ../rules/count { Pair }
import ../rules/samples { Said, count_of, estimates_from, report }
import ./explanation { explain }

// The reader refuses two rows for the same ballots at one time.
fn without_clashes(rows: [Said]) -> List<Estimate> {
  var kept = List<Estimate>()
  for row in estimates_from(rows) {
    if not kept.any(it => it.since == row.since and it.overlaps(row.kind)) { kept.push(row) }
  }

  kept
}

// The totals that come next after a row of ballots left, among the rows for any of their ballots.
fn totals_after_left(district: District) -> List<Estimate> {
  district.estimates.filter(row => {
    before = district.estimates.last_where(it => it.since < row.since and it.overlaps(row.kind))
    not row.is_left and before?.is_left == true
  })
}

test "a report of ballots left is never the last word once a total has followed it" (
  north: List<Said>,
  south: List<Said>,
) {
  count = count_of([report(0, 0, [1, 0, 0])], without_clashes(north), without_clashes(south))
  night = Night(count)
  for from in -1..=4 {
    for to in from + 1..=5 {
      sentences = explain(night, Pair { upper: 2, lower: 0 }, from, to)
      of_totals = sentences.find_where(sentence => sentence.contains(" expected"))
      of_left = sentences.find_where(sentence => sentence.contains(" left "))
      rows = count.districts.flat_map(it => it.estimates).filter(it => from < it.since <= to)
      last_left = rows.filter(it => it.is_left).map(it => it.since).max()

      for district in count.districts {
        for total in totals_after_left(district).filter(it => from < it.since <= to) {
          at = of_totals else panic("nothing is said of the total at {total.since}")
          latest = district.estimates.last_where(
            it => it.since <= to and it.kind == total.kind and not it.is_left
          )
          figure = words.known(latest?.ballots).lower_ascii()
          expect sentences[at].ends_with(" from {district.name} were given as {figure}.")
            or sentences[at] == "{district.name} revised the ballots that it expected."
            or sentences[at] == "2 districts revised the ballots that they expected."
          if last_left is some(time) and time < total.since { expect of_left == at - 1 }
        }
      }

      // Nor does an older total come after it.
      if last_left is some(time) and of_totals is some(at) and rows.all(it => it.since <= time) {
        expect of_left == at + 1
      }
    }
  }
}
