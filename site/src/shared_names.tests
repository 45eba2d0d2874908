// One small count whose districts each number their batches from 1, from its pasted text to what
// the page says of it. Ash leads by 200, 140, 170, 150 and then 160.
import ./clock
import ./editor/preview { describe }
import ./panels/verdict { verdict_on }
import ./paste/reader { read_count }
import ./paste/source { Source }
import ./rules/count { Time }
import ./rules/night { Night }

const batches = """
  Time, Batch, District, Type, Ash, Birch
  21:00, 1, North, Day, 300, 100
  22:00, 1, South, Day, 120, 180
  23:00, 2, North, Mail, 70, 40
  01:00, 2, South, Mail, 30, 50
  02:00, 3, South, Mail, 20, 10
  """

const expected = "District, Expected, Left, Time\nNorth, 510, ,\nSouth, 480, ,"
const south_swapped = "03:00, 1, South, 180, 120"
const north_swapped = "03:00, 1, North, 100, 300"

fn corrected(rows: Str, headings: Str = "Time, Batch, District, Ash, Birch") -> Source {
  Source { batches, corrections: "{headings}\n{rows}", expected }.with_rest_as_candidates()
}

fn night_of(source: Source) -> Night {
  :sound(count) = read_count(source) else panic("the count has a mistake")
  Night(count)
}

fn lines_to_mend(source: Source) -> List<Text> {
  :flawed(problems) = read_count(source) else return []
  problems.map(problem => "{problem.box.name} {problem.line}: {problem.message}")
}

fn at(time: Str) -> Time { clock.read_stamp(time)?.time else panic("that isn't a time") }

fn votes_at(night: Night, time: Str) -> List<Int> { night.ledger.tally_at(at(time)).votes }

fn upside_down(table: Str) -> Text {
  lines = table.lines()
  "{lines[0]}\n{lines[1..].reversed().join("\n")}"
}

test "batches in different districts may share a name" {
  night = night_of(corrected(""))
  expect describe(night.count()).starts_with("5 batches and 0 corrections")
  expect night.closing().votes == [540, 380]
  expect verdict_on(night).headline == "Ash passed beyond reach at 01:00"
}

test "a correction's district says which batch it means" {
  night = night_of(corrected(each(south_swapped, "03:00, 1, SOUTH, 180, 120")))
  expect votes_at(night, "02:00") == [540, 380] and votes_at(night, "03:00") == [600, 320]
}

test "two batches of one name may be corrected at once, with the rows in either order" {
  (rows, votes) =
    each((north_swapped, [340, 580]), ("{north_swapped}\n{south_swapped}", [400, 520]))
  var source = corrected(rows)
  if each(false, true) { source.batches = upside_down(source.batches) }
  if each(false, true) { source.corrections = upside_down(source.corrections) }
  night = night_of(source)
  expect night.closing().votes == votes
  expect verdict_on(night).headline == "Birch passed beyond reach at 03:00"
}

test "a name that only one batch has needs no district, and another district refiles it" {
  night = night_of(corrected("03:00, 3, 10, 20", headings: "Time, Batch, Ash, Birch"))
  expect night.closing().votes == [530, 390]
  refiled = night_of(corrected("03:00, 3, North, 10, 20"))
  expect refiled.closing().votes == [530, 390]
  expect refiled.ledger.tally_at(at("03:00")).counted == [540, 380]
}

test "the same name twice in one district is a line to mend, even with another type" {
  source = Source { ..corrected(""), batches: "{batches}\n02:30, 1, north, Mail, 5, 5" }
  expect lines_to_mend(source)
    == ["batches 7: There's already a batch 1. If this replaces it, it's a correction."]
}

test "a correction that can't be matched to just one batch is a line to mend" {
  expect lines_to_mend(corrected("03:00, 4, South, 5, 5"))
    == ["corrections 2: There's no batch “4” to correct."]
  unsaid = "corrections 2: More than one district has a batch 1. Say which under District."
  expect lines_to_mend(corrected("03:00, 1, , 5, 5")) == [unsaid]
  expect lines_to_mend(corrected("03:00, 1, 5, 5", headings: "Time, Batch, Ash, Birch")) == [unsaid]

  // East has no batch at all, and West has none of that name.
  place = each("East", "West")
  source = corrected("03:00, 1, {place}, 5, 5")
  expect lines_to_mend(Source { ..source, batches: "{batches}\n02:30, 2, West, Day, 5, 5" }) == [
    "corrections 2: {place} has no batch “1” to correct. To refile a batch, give it a name of its own.",
  ]
}

test "a correction's time is judged against its own batch" {
  expect lines_to_mend(corrected("{south_swapped}\n03:00, 1, South, 170, 130"))
    == ["corrections 3: Batch 1 is corrected twice at once."]
  expect lines_to_mend(corrected("21:30, 1, North, 5, 5\n21:30, 1, South, 5, 5"))
    == ["corrections 3: Batch 1 wasn't reported until 22:00."]
}

test "a correction counts against what its own district had left" {
  source = corrected("03:00, 2, South, 0, 0")
  night = night_of(Source { ..source, expected: "{expected}\nSouth, , 120, 00:00" })
  times = ["23:00", "00:00", "01:00", "02:00", "03:00"].map(at)
  expect times[1..].map(time => night.ledger.backlog.outstanding_in(1, time)) == [120, 40, 10, 90]
  expect times.all(time => night.ledger.backlog.outstanding_in(0, time) == 0)
  expect verdict_on(night).headline == "Ash passed beyond reach at 00:00"
}
