// Small counts for the tests of the rules. They have three candidates, two districts and two kinds
// of ballot, and few times and batches, so that generated reports often collide.
import ./count { Ballots, Batch, Count, District, Estimate, Report, Time }

pub type Few = Int where 0 <= it <= 5
pub type Side = Int where 0 <= it <= 1
pub data Draw { time: Few, batch: Few, district: Side, kind: Side, votes: [Few; 3], blank: Side }

pub fn report(
  time: Time,
  batch: Size,
  votes: List<Ballots>,
  district: Size = 0,
  kind: Size = 0,
  blank: Ballots = 0,
) -> Report {
  Report { time, batch, district, kind, votes, ballots: votes.sum(n => n) + blank }
}

pub fn count_of(
  reports: [Report],
  north: List<Estimate> = [],
  south: List<Estimate> = [],
) -> Count {
  Count {
    candidates: ["Ash", "Birch", "Cedar"],
    districts: [
      District { name: "North", estimates: north },
      District { name: "South", estimates: south },
    ],
    kinds: ["Polling day", "Mail"],
    batches: List.filled_by(6, i => Batch { name: "B{i}", district: 0 }),
    reports: reports.sorted_by(report => report.time),
  }
}

pub fn reports_from(draws: [Draw]) -> List<Report> {
  draws.map(draw => {
    votes: List<Ballots> = [draw.votes[0], draw.votes[1], draw.votes[2]]
    report(draw.time, draw.batch, votes, draw.district, draw.kind, draw.blank)
  })
}

// Each district expects about what it ends up counting, so that calls are often made and withdrawn.
pub data Evening { draws: List<Draw>, spare: [Side; 2], revisions: List<(Few, Few?)> }

pub fn Evening.count(self) -> Count {
  reports = reports_from(@draws)
  latest = figures_at(count_of(reports), Int.max_value())
  counted = [0, 1].map(i => latest.filter(it => it.district == i).sum(it => it.ballots))
  revised = @revisions
    .sorted_by(it => it.0)
    .map(((since, more)) => Estimate { since, ballots: more.map(n => counted[0] + n) })

  count_of(reports, [Estimate { ballots: counted[0] + @spare[0] }] + revised, [
    Estimate { ballots: counted[1] + @spare[1] },
  ])
}

// The slow model: a clerk goes through the night, and keeps the latest figures of each batch.
pub fn figures_at(count: Count, time: Time) -> List<Report> {
  var latest = Map<Int, Report>()
  for figures in count.reports {
    if figures.time <= time { latest[figures.batch] = figures }
  }

  latest.values()
}

// A drawn row of expected ballots.
pub data Said { time: Few, fives: Few?, is_left: Bool, kind: Side? }

pub fn estimates_from(rows: [Said]) -> List<Estimate> {
  rows.sorted_by(row => row.time).map(row => {
    Estimate {
      since: row.time,
      ballots: row.fives.map(n => n * 5),
      is_left: row.is_left,
      kind: row.kind,
    }
  })
}
