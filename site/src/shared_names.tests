// One small count whose districts each number their batches from 1, from its pasted text to what
// the page says of it. Ash leads by 200, 140, 170, 150 and then 160.
import test_tabs { BrowserTab, css, open_tab }
import ./browsing { explanation_on, mark_rest, open_with, point, set_cursors }
import ./clock
import ./editor/preview { describe }
import ./panels/verdict { verdict_on }
import ./paste/source { Source }
import ./pasting { at, lines_to_mend, night_of, pasted, places_to_mend }
import ./rules/count { Time }
import ./rules/night { Night }
import ./rules/samples { Draw, Few }
import ./words

const batches = """
  Time, Batch, District, Type, Ash, Birch
  21:00, 1, North, Day, 300, 100
  22:00, 1, South, Day, 120, 180
  23:00, 2, North, Mail, 70, 40
  01:00, 2, South, Mail, 30, 50
  02:00, 3, South, Mail, 20, 10
  """

const expected = "District, Expected, Left, Time\nNorth, 510, ,\nSouth, 480, ,"
const south_swapped = "03:00, 1, South, 180, 120"
const north_swapped = "03:00, 1, North, 100, 300"

fn corrected(rows: Str, headings: Str = "Time, Batch, District, Ash, Birch") -> Source {
  pasted(batches, "{headings}\n{rows}", expected)
}

fn votes_at(night: Night, time: Str) -> List<Int> { night.ledger.tally_at(at(time)).votes }

fn upside_down(table: Str) -> Text {
  lines = table.lines()
  "{lines[0]}\n{lines[1..].reversed().join("\n")}"
}

test "batches in different districts may share a name" {
  night = night_of(corrected(""))
  expect describe(night.count()).starts_with("5 batches and 0 corrections")
  expect night.closing().votes == [540, 380]
  expect verdict_on(night).headline == "Ash passed beyond reach at 01:00"
}

test "a correction's district says which batch it means" {
  night = night_of(corrected(each(south_swapped, "03:00, 1, SOUTH, 180, 120")))
  expect votes_at(night, "02:00") == [540, 380] and votes_at(night, "03:00") == [600, 320]
}

test "two batches of one name may be corrected at once, with the rows in either order" {
  (rows, votes) =
    each((north_swapped, [340, 580]), ("{north_swapped}\n{south_swapped}", [400, 520]))
  var source = corrected(rows)
  if each(false, true) { source.batches = upside_down(source.batches) }
  if each(false, true) { source.corrections = upside_down(source.corrections) }
  night = night_of(source)
  expect night.closing().votes == votes
  expect verdict_on(night).headline == "Birch passed beyond reach at 03:00"
}

test "a name that only one batch has needs no district, and another district refiles it" {
  night = night_of(corrected("03:00, 3, 10, 20", headings: "Time, Batch, Ash, Birch"))
  expect night.closing().votes == [530, 390]
  refiled = night_of(corrected("02:59, 3, North, 20, 10\n03:00, 3, North, 10, 20"))
  expect refiled.closing().votes == [530, 390]
  expect refiled.ledger.tally_at(at("03:00")).counted == [540, 380]
}

test "the same name twice in one district is a line to mend, even with another type" {
  source = Source { ..corrected(""), batches: "{batches}\n02:30, 1, north, Mail, 5, 5" }
  expect lines_to_mend(source)
    == ["batches 7: There's already a batch 1. If this replaces it, it's a correction."]
}

test "a correction that can't be matched to just one batch is a line to mend" {
  expect lines_to_mend(corrected("03:00, 4, South, 5, 5"))
    == ["corrections 2: There's no batch “4” to correct."]
  unsaid = "corrections 2: More than one district has a batch 1. Say which under District."
  expect lines_to_mend(corrected("03:00, 1, , 5, 5")) == [unsaid]
  expect lines_to_mend(corrected("03:00, 1, 5, 5", headings: "Time, Batch, Ash, Birch")) == [unsaid]

  // East has no batch at all, and West has none of that name.
  place = each("East", "West")
  source = corrected("03:00, 1, {place}, 5, 5")
  expect lines_to_mend(Source { ..source, batches: "{batches}\n02:30, 2, West, Day, 5, 5" }) == [
    "corrections 2: {place} has no batch “1” to correct. To refile a batch, give it a name of its own.",
  ]
}

// North's batch 2 was never pasted, so the only batch 2 is South's.
fn with_one_forgotten(rows: Str, norths: Str = "1") -> Source {
  headings = "Time, Batch, District, Ash, Birch"
  pasted(
    "{headings}\n21:00, {norths}, North, 60, 40\n21:10, 1, South, 50, 50\n22:00, 2, South, 0, 300",
    "{headings}\n{rows}",
    "District, Expected\nNorth, 130\nSouth, 400",
  )
}

test "where names are shared, a correction can't both refile a batch and change its votes" {
  expect lines_to_mend(with_one_forgotten("23:00, 2, North, 20, 10")) == [
    "corrections 2: This would move batch 2 from South to North and change its votes. Changing both takes two corrections. If North has its own batch 2, add it to the batches.",
  ]
}

test "a batch can be refiled and corrected in turn, or at once if no name is shared" {
  (rows, norths, votes, counted) = each(
    ("23:00, 2, North, 0, 300", "1", [110, 390], [400, 100]),
    ("23:00, 2, North, 0, 300\n23:01, 2, North, 20, 10", "1", [130, 100], [130, 100]),
    ("23:01, 2, North, 20, 10\n23:00, 2, North, 0, 300", "1", [130, 100], [130, 100]),
    ("23:00, 2, South, 20, 10\n23:01, 2, North, 20, 10", "1", [130, 100], [130, 100]),
    ("23:00, 2, South, 20, 10", "1", [130, 100], [100, 130]),
    ("23:00, 2, North, 20, 10", "N1", [130, 100], [130, 100]),
  )

  tally = night_of(with_one_forgotten(rows, norths)).ledger.tally_at(at("23:01"))
  expect tally.votes == votes and tally.counted == counted
}

test "a refiling is compared with the batch as it was last corrected" {
  (rows, move) = each(
    ("23:00, 2, South, 20, 10\n23:01, 2, North, 0, 300", "from South to North"),
    ("23:00, 2, North, 0, 300\n23:01, 2, South, 20, 10", "from North to South"),
  )

  [problem] = lines_to_mend(with_one_forgotten(rows))[..] else panic("there's one line to mend")
  expect problem.starts_with("corrections 3: This would move batch 2 {move} ")
}

test "a refiling has to repeat only the votes, and not the type or the blanks" {
  source =
    corrected("03:00, 3, North, Day, 10, 20, 7", "Time, Batch, Ward, Type, Birch, Ash, Blank")
  expect night_of(source).ledger.tally_at(at("03:00")).counted == [547, 380]
}

test "a correction's time is judged against its own batch" {
  expect lines_to_mend(corrected("{south_swapped}\n03:00, 1, South, 170, 130"))
    == ["corrections 3: Batch 1 is corrected twice at once."]
  expect lines_to_mend(corrected("21:30, 1, North, 5, 5\n21:30, 1, South, 5, 5"))
    == ["corrections 3: Batch 1 wasn't reported until 22:00."]
}

test "a correction counts against what its own district had left" {
  source = corrected("03:00, 2, South, 0, 0")
  night = night_of(Source { ..source, expected: "{expected}\nSouth, , 120, 00:00" })
  times = ["23:00", "00:00", "01:00", "02:00", "03:00"].map(at)
  expect times[1..].map(time => night.ledger.backlog.outstanding_in(1, time)) == [120, 40, 10, 90]
  expect times.all(time => night.ledger.backlog.outstanding_in(0, time) == 0)
  expect verdict_on(night).headline == "Ash passed beyond reach at 00:00"
}

fn reports(tab: BrowserTab) -> List<Text> { tab.texts(css(".reports tbody button")) }

test "a shared name has its district in front, all over the page" with test_tabs {
  tab = open_with(corrected(""))
  set_cursors(tab, "20:45", "02:00")
  expect reports(tab)
    == ["Batch North/1", "Batch South/1", "Batch North/2", "Batch South/2", "Batch 3"]
  set_cursors(tab, "21:00", "22:00")
  expect explanation_on(tab).contains("Batch South/1 (South, Day) moved 60 votes toward Birch.")
  tab.click("Ballots counted")
  expect tab.texts(css(".bar-label"))
    == ["North/1 +200", "South/1 +60", "North/2 +30", "South/2 +20"]
  point(tab, 60.0)
  expect tab.texts(css(".readout > b")) == ["22:00 · Batch South/1"]
}

test "a correction is named after its batch, however its district is written" with test_tabs {
  tab = open_with(corrected(each(south_swapped, "03:00, 1, SOUTH, 180, 120")))
  set_cursors(tab, "02:00", "03:00")
  expect reports(tab) == ["Correction to South/1"]
  expect explanation_on(tab)
    .contains("The 03:00 correction to South/1 (South, Day) moved 120 votes toward Ash.")
}

test "a correction to a name that only one batch has is shown with no district" with test_tabs {
  tab = open_with(corrected("03:00, 3, 10, 20", headings: "Time, Batch, Ash, Birch"))
  set_cursors(tab, "02:00", "03:00")
  expect reports(tab) == ["Correction to 3"]
}

fn with_batches(rows: Str, corrections: Str) -> Night {
  night_of(Source { ..corrected(corrections), batches: "{batches}\n{rows}" })
}

fn names_in(night: Night) -> List<Text> {
  night.ledger.entries.map(entry => words.entry_name(night, entry))
}

test "a name is shared whatever its case or spacing, and each batch keeps its spelling" {
  rows = "02:10, Box A, north, Day, 1, 0\n02:20, BOX  a, South, Day, 0, 2"
  night = with_batches(rows, "03:00, box a, South, 0, 7")
  expect names_in(night)[5..]
    == ["Batch North/Box A", "Batch South/BOX  a", "Correction to South/BOX  a"]
  expect night.closing().votes == [541, 387]
}

test "a batch that's really named South/1 isn't taken for South's batch 1" {
  night = with_batches("02:10, South/1, South, Day, 1, 0", "03:00, South/1, , 7, 0")
  expect night.count().batches.size == 6 and night.closing().votes == [547, 380]
}

test "the editor says that numbers may start again, and charts them as pasted" with test_tabs {
  tab = open_tab("/")
  tab.click("Paste a count")
  expect tab.has_text(css(".box.batches .hint"), "Batch numbers may start again in each district.")
  expect tab.has_text(css(".box.corrections .hint"), "District says which one you mean.")
  tab.paste("Batches", batches)
  tab.paste("Expected ballots", expected)
  tab.click(mark_rest)
  expect tab.texts(css(".findings p"))[0].starts_with("5 batches and 0 corrections")
  tab.click("Chart this count")
  expect tab.texts(css("h1")) == ["Ash passed beyond reach at 01:00"]
}

// Each draw is a batch, or a correction if its district has had that number. A correction refiles
// its batch, or leaves out the district, only where no other district has the number. If any number
// is shared, one that may refile its batch does that first, and changes the votes 30 seconds later.
fn written(draws: [(Draw, Few)], rows_expected: Str, name_of: fn(Draw) -> Text) -> Source {
  headings = "Time, Batch, District, Type, Ash, Birch, Blank"
  var source = Source { batches: headings, corrections: headings, expected: rows_expected }
  var told = List<Draw>()
  places = Set.of(draws.map(it => (it.0.batch, it.0.district)))
  shares_a_number = Set.of(draws.map(it => it.0.batch)).size < places.size
  for (draw, twist) in draws.sorted_by(it => it.0.time) {
    earlier = told.filter(it => it.batch == draw.batch and it.district == draw.district)
    if earlier.size > 1 and earlier.last()?.time == draw.time { continue }
    is_shared = draws.any(it => it.0.batch == draw.batch and it.0.district != draw.district)
    district = match twist {
      0 if not (earlier.is_empty() or is_shared) => ""
      1 if not (earlier.is_empty() or is_shared) => "D{1 - draw.district}"
      2 => "d{draw.district}"
      else => "D{draw.district}"
    }

    var time = "22:0{draw.time}"
    names = "{name_of(draw)}, {district}, K{draw.kind}"
    if shares_a_number and not is_shared and earlier.last() is some(before) {
      source.corrections += "\n{time}, {names}, {before.votes[0]}, {before.votes[1]}, {draw.blank}"
      time += ":30"
    }

    row = "\n{time}, {names}, {draw.votes[0]}, {draw.votes[1]}, {draw.blank}"
    if earlier.is_empty() { source.batches += row } else { source.corrections += row }
    told.push(draw)
  }

  source.with_rest_as_candidates()
}

test "a count is the same whether it's numbered by district or each batch has its own name" (
  first: (Draw, Few),
  rest: List<(Draw, Few)>,
  left: Few,
  since: Few,
) {
  draws = [first] + rest
  rows = "District, Expected, Left, Time\nD0, 30\nD1, 30\nD0, , {left}, 22:0{since}\nD1, , 1, 22:05"
  numbered = night_of(written(draws, rows, draw => "{draw.batch}"))
  named = night_of(written(draws, rows, draw => "D{draw.district}-{draw.batch}"))
  expect numbered.ledger.entries == named.ledger.entries and numbered.moments == named.moments
  expect numbered.turns() == named.turns() and verdict_on(numbered) == verdict_on(named)

  // Even once it has been refiled, a name that's one batch's own has nothing put in front of it.
  for i, batch in named.count().batches {
    (district, some(number)) = batch.name.cut('-') else panic("each name has a dash")
    is_shared = draws.any(it => "{it.0.batch}" == number and "D{it.0.district}" != district)
    expect words.batch_name(named.count(), i) == batch.name
    expect words.batch_name(numbered.count(), i).upper_ascii()
      == (if is_shared { "{district}/{number}" } else { "{number}" })
  }
}

fn row_of(time: Time, draw: Draw) -> Text {
  figures = "{draw.votes[0]}, {draw.votes[1]}, {draw.votes[2]}, {draw.blank}"
  "\n{clock.time_of_day(time)}, {draw.batch}, D{draw.district}, {figures}"
}

// Each correction takes the name of some batch that was pasted, and any district. It repeats that
// batch's votes for the first few candidates, or for all three.
test "where names are shared, votes are changed only by a correction from their own district" (
  first: Draw,
  rest: List<Draw>,
  corrections: List<(Draw, Few)>,
) {
  headings = "Time, Batch, District, Ash, Birch, Cedar, Blank"
  var latest = Map.of([first] + rest, it => ((it.batch, it.district), it)).values()
  shares_a_name = Set.of(latest.map(it => it.batch)).size < latest.size
  originals = headings + latest.map(it => row_of(at("21:00"), it)).join("")
  var (all_rows, fair_rows) = (headings + "", headings + ""), unfair = List<Text>()
  for i, (drawn, repeated) in corrections {
    name = latest[drawn.batch % latest.size].batch
    target = latest.find_where(it => it.batch == name and it.district == drawn.district)
      else drawn.batch % latest.size
    var figures = Draw { ..drawn, batch: name }
    for who in 0..min(repeated, 3) { figures.votes[who] = latest[target].votes[who] }

    row = row_of(at("22:00") + i, figures)
    all_rows += row
    is_own = figures.district == latest[target].district
    if shares_a_name and not is_own and figures.votes != latest[target].votes {
      unfair.push("corrections {i + 2}")
    } else {
      fair_rows += row
      latest[target] = figures
    }
  }

  expect places_to_mend(pasted(originals, all_rows)) == unfair
  expect night_of(pasted(originals, fair_rows)).closing().votes
    == [0, 1, 2].map(who => latest.sum(it => it.votes[who]))
}

test "400 districts that each number their batches from 1 to 12 are charted" with test_tabs {
  set_time_limit(120s)

  var rows = "Time,Batch,District,Ash,Birch\n"
  for i in 0..4800 {
    rows += "{clock.time_of_day(20 * clock.hour + 6 * i)},{i / 400 + 1},Ward {i % 400},3,2\n"
  }

  tab = open_with(Source { batches: rows })
  expect tab.texts(css("h1")) == ["Ash leads by 4,800, but it can't be called"]
  expect tab.is_visible("14,400") and tab.is_visible("9,600")
  set_cursors(tab, "03:59:48", "03:59:54")
  expect reports(tab) == ["Batch Ward 399/12"]
}
