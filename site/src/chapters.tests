import ./rules/samples { Evening, figures_at }

fn clerks_margin(count: Count, pair: Pair, time: Time) -> Int {
  figures_at(count, time).sum(it => it.votes[pair.upper] - it.votes[pair.lower])
}

test "a chapter sets its candidate against a rival, and a comeback is from behind" (
  evening: Evening,
) {
  count = evening.count()
  for chapter in chapters_of(Night(count)) {
    (from, to, rivals) = (chapter.from, chapter.to, chapter.rivals)
    expect rivals.upper != rivals.lower
    match chapter.event {
      :takes_lead(who) => {
        worst = clerks_margin(count, rivals, from)
        expect rivals.upper == who and worst < 0 and clerks_margin(count, rivals, to) > 0
        for report in count.reports.filter(report => from < report.time < to) {
          expect clerks_margin(count, rivals, report.time) > worst
        }
      }
      :out_of_reach(who) | :call_withdrawn(who) => {
        third = Pair { upper: rivals.lower, lower: 3 - rivals.upper - rivals.lower }
        expect rivals.upper == who and clerks_margin(count, third, to) >= 0
      }
    }
  }
}
