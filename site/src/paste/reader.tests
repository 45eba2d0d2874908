import ../pasting { count_in, lines_to_mend, pasted }
import ../rules/ledger { Ledger, Tally }
import ../rules/samples { Draw, report }

const header = "Time,Batch,District,Type,Ash,Birch,Blank\n"
const one_batch = header + "22:00,N1,North,Mail,60,40,1"
const fix_header = "Time,Batch,Ash,Birch,Blank\n"

test "rows may be in any order, and columns are found by name" {
  count = count_in(
    pasted(
      header + "01:00,S1,South,Day,1,2,3\n22:00,N1,North,Mail,60,40,1",
      "Batch,Birch,Ash,Total,Time,Ward\nn1,5,6,12,03:00\nN1,60,40,100,02:00,SOUTH",
      "District,Expected,Time\nnorth,250,04:00\nNorth,200\nEast,?",
    )
  )

  expect count.districts == [
    District { name: "South" },
    District {
      name: "North",
      estimates: [Estimate { ballots: 200 }, Estimate { since: 28 * clock.hour, ballots: 250 }],
    },
    District { name: "East", estimates: [Estimate { ballots: none }] },
  ]

  expect count.reports == [
    report(22 * clock.hour, 1, [60, 40], district: 1, kind: 1, blank: 1),
    report(25 * clock.hour, 0, [1, 2], blank: 3),
    report(26 * clock.hour, 1, [40, 60], district: 0, kind: 1),
    report(27 * clock.hour, 1, [6, 5], district: 0, kind: 1, blank: 1),
  ]
}

test "every bad batch is reported, with its line" {
  rows = "\n22:05,n1,North,Mail,1,1,0\n25:00,N2,North,Mail,1,1,0\n22:00,N3,North,Mail,1,,0"
  expect lines_to_mend(pasted(one_batch + rows + "\n2026-11-03 22:00,N4,North,Mail,1,1,0")) == [
    "batches 3: There's already a batch n1. If this replaces it, it's a correction.",
    "batches 4: “25:00” isn't a time such as 21:05, 9:05 pm or 2026-11-03 21:05.",
    "batches 5: There's no number under Birch. Write 0 for none.",
    "batches 6: Give a date with every time, or with none.",
  ]
}

test "a correction needs an earlier batch, and all of its columns" {
  rows = "23:00,N9,1,1,0\n21:00,N1,1,1,0\n23:00,N1,1,1,0\n23:00,N1,2,1,0"
  expect lines_to_mend(pasted(one_batch, fix_header + rows)) == [
    "corrections 2: There's no batch “N9” to correct.",
    "corrections 3: Batch N1 wasn't reported until 22:00.",
    "corrections 5: Batch N1 is corrected twice at once.",
  ]

  expect lines_to_mend(pasted(one_batch, "Time,Batch,Ash,Blank"))
    == ["corrections 1: The candidates have to be those of the batches: Ash, Birch."]
  expect lines_to_mend(pasted(one_batch, "Time,Batch,Ash,Birch"))[0]
    .contains("a Blank or a Total column")
}

test "a correction can't drop its batch's spoiled ballots by leaving out their column" {
  batches = "Time,Batch,District,Ash,Birch,Blank,Spoiled\n21:00,N1,North,120,60,5,70"
  expect lines_to_mend(pasted(batches, fix_header + "23:00,N1,121,59,5")) == [
    "corrections 1: A correction replaces its whole batch, so it needs a Total column, or all of Blank, Spoiled.",
  ]
}

test "a correction that repeats its batch's figures changes nothing, or is refused for its columns" {
  cells: List<(Text, Int)> = [("Blank", 1), ("Spoiled", 20), ("Overvotes", 300), ("Total", 501)]
  kept = cells.filter(_ => each(true, false))
  (headings, numbers) = (kept.map(it => it.0).join(","), kept.map(it => "{it.1}").join(","))
  reading = read_count(
    pasted(
      "Time,Batch,Ward,Ash,Birch,Blank,Spoiled,Overvotes\n21:00,N1,North,120,60,1,20,300",
      "Time,Batch,Ash,Birch,{headings}\n23:00,N1,120,60,{numbers}",
    )
  )

  match reading {
    :sound(count) => expect count.reports.map(report => report.ballots) == [501, 501]
    :flawed(_) =>
      expect not (headings == "Total" or headings.starts_with("Blank,Spoiled,Overvotes"))
    :unmarked => panic("every heading has a mark")
  }
}

test "a total has to agree with its row" {
  expect lines_to_mend(pasted("Time,Batch,Ward,A,B,Total\n22:00,1,N,5,5,9\n22:00,2,N,5,5,11"))
    == ["batches 2: The row adds up to 10, but its total is 9."]
  expect lines_to_mend(pasted("Time,Batch,Ward,A,B,Spoiled,Total\n22:00,1,N,5,5,1,12"))
    == ["batches 2: The row adds up to 11, but its total is 12."]
}

test "estimates can't conflict" {
  expect lines_to_mend(pasted(one_batch, expected: "District,Ballots\nNorth,5\nNorth,6\nTotal,11"))
    == [
      "expected 3: North is listed twice. Give a revision its own time.",
      "expected 4: Leave out the row of totals.",
    ]
}

test "Left holds a number, unknown or finished, and a row that fills neither column is unknown" {
  rows = "North,,90,21:00\nNorth,,Unknown,22:00\nNorth,,FINISHED,23:00\nNorth,,,\nNorth,7,,23:30"
  count =
    count_in(pasted(one_batch, expected: "Ward,{each("Expected", "Total")},LEFT,Time\n{rows}"))

  expect count.districts[0].estimates.map(it => (it.ballots, it.is_left))
    == [(none, false), (90, true), (none, true), (0, true), (7, false)]
}

test "a row of ballots left needs a time, a sound number and no total" {
  rows = "South, 480, 20, 00:00\nSouth, , 20,\nSouth, , -5, 00:00\nSouth, finished, , 00:00"
  more = "South, unknown, 20, 00:00\nSouth, , unknown,"
  source = pasted(one_batch, expected: "District, Expected, Left, Time\n{rows}\n{more}")
  expect lines_to_mend(source) == [
    "expected 2: Give the ballots expected or the ballots left, but not both.",
    "expected 3: Ballots left need a time.",
    "expected 4: “-5” under Left isn't a number of ballots.",
    "expected 5: “finished” under Expected isn't a number of ballots.",
    "expected 6: Give the ballots expected or the ballots left, but not both.",
    "expected 7: Ballots left need a time.",
  ]

  split = pasted(one_batch, expected: "District,Time,Left,Note\nEast,22:00,1,200 or so")
  expect lines_to_mend(split)[0].contains("one number or two")
  expect lines_to_mend(pasted(one_batch, expected: "District,Time"))
    == ["expected 1: Give a column of ballots, with the heading “expected” or “left”."]
  expect lines_to_mend(pasted(one_batch, expected: "District,Expected,Total,Left"))[0]
    .contains("just one column")
}

test "two rows for a district can share a time only if they name two different types" {
  (one, other) = (each("", "Mail", "Day"), each("", "MAIL", "Early"))
  time = each("", "23:30")
  expected = "District,Type,Expected,Time\nNorth,{one},5,{time}\nNorth,{other},6,{time}"
  expect lines_to_mend(pasted(one_batch, expected: expected)) == match (one, other) {
    ("", "") | ("Mail", "MAIL") => [
      "expected 3: North is listed twice. Give a revision its own time.",
    ]
    ("", _) | (_, "") => [
      "expected 3: North is listed both as a whole and by type. Give the later row its own time.",
    ]
    else => []
  }
}

test "a district's subtotal isn't counted as another of its batches" {
  expect lines_to_mend(pasted(one_batch + "\n22:00,Total,North,,60,40,1"))
    == ["batches 3: Leave out the row of totals."]
}

test "a row of totals is refused, whichever table and column has its label" {
  label = each("Total", "TOTALS", "Subtotal", "Grand  Total", "Total:")
  (batch, district, kind) =
    each((label, "North", "Mail"), ("N2", label, ""), ("N2", "North", label))
  refusal = "Leave out the row of totals."
  expect lines_to_mend(pasted("{one_batch}\n22:00,{batch},{district},{kind},60,40,1"))
    == ["batches 3: {refusal}"]
  expect lines_to_mend(pasted(one_batch, "{header}23:00,{batch},{district},{kind},60,40,1"))
    == ["corrections 2: {refusal}"]
  expect lines_to_mend(pasted(one_batch, expected: "District,Expected\n{label},5"))
    == ["expected 2: {refusal}"]

  // These aren't labels.
  expect lines_to_mend(pasted(header + "22:00,Mail total,Totalton,Mail,60,40,1")).is_empty()
}

test "a quote in one row's note can't swallow the rows after it" {
  unclosed = "A quote isn't closed on this line. Keep each row on one line, with its note."
  batches = "Time,Batch,District,Ash,Birch\n21:00,N1,North,120,60\n22:00,S1,South,50,90"
  rows = "03:00,N1,60,120,\"swapped\n04:00,S1,90,50,also swapped\""
  expect lines_to_mend(pasted(batches, "Time,Batch,Ash,Birch,Note\n{rows}"))
    == ["corrections 2: {unclosed}"]

  // Losing the East's row would call the count with 9,000 ballots still to come.
  expected = "District,Expected,Note\nNorth,180\nSouth,140,\"final\nEast,9000,slow\""
  expect lines_to_mend(pasted(batches, expected: expected)) == ["expected 3: {unclosed}"]
}

test "a comma in a number can't push the next number into a column of names" {
  doubt = "Is “1,200” one number or two? Take out its comma, or put a space after the comma."
  expect lines_to_mend(pasted("Time,Batch,District,Ash,Birch,Type\n21:00,N1,North,1,200,600"))
    == ["batches 2: {doubt}"]
  expect lines_to_mend(pasted("Time,Batch,Ash,Birch,District,Note\n21:00,N1,1,200,600,North"))
    == ["batches 2: {doubt}"]
  expect lines_to_mend(pasted(one_batch, "Time,Batch,Ash,Birch,Blank,District\n03:00,N1,5,1,200,0"))
    == ["corrections 2: {doubt}"]
}

test "a comma in a number can't make up for a cell that's missing" {
  doubt = "Is “1,200” one number or two? Take out its comma, or put a space after the comma."
  expect lines_to_mend(pasted(header + "21:00, N1, North, Mail, 1,200, 600"))
    == ["batches 2: {doubt}"]
  expect lines_to_mend(pasted(header + "21:00,N1,North,Mail,1,200,600,")) == ["batches 2: {doubt}"]
  expect lines_to_mend(pasted(one_batch, expected: "District,Expected,Note\nEast,1,200 or so"))
    == ["expected 2: {doubt}"]
}

test "a note that's only a number is refused with advice that mends it" {
  gap = each("\t", ",", "; ")
  batches = "Time,Batch,District,Ash,Birch,Note\n21:00,N1,North,120,60,4471".replace(",", gap)
  expect lines_to_mend(pasted(batches)) == [
    "batches 2: The note “4471” is only a number, so this row may have a cell too many. If it hasn't, add a word to the note.",
  ]

  expect lines_to_mend(pasted(batches.replace("4471", "Memo 4471"))).is_empty()
}

test "a name may be a number, so long as its row can be read in only one way" {
  batches = each(
    "Time,Batch,Ward,Ash,Birch,Type\n21:00,1,2,120, 600,3",
    "Time,Batch,Ward,Ash,Birch,Type\n21:00,1,2,\"120\",600,3",
    "Time\tBatch\tWard\tAsh\tBirch\tType\n21:00\t1\t2\t120\t600\t3",
    "Time,Ash,Birch,Type,Batch,Ward\n21:00,120,600,3,1,2",
    "Time,Batch,Ward,Type,Ash,Birch,Note\n21:00,1,2,3,120,600",
    "Time,Batch,Ward,Type,Ash,Birch,,\n21:00,1,2,3,120,600,,",
  )

  count = count_in(pasted(batches))
  expect count.reports == [report(21 * clock.hour, 0, [120, 600])]
  expect count.batches.map(it => it.name) == ["1"]
    and count.districts[0].name == "2"
    and count.kinds == ["3"]
}

// Every order of the columns is tried, with the optional cells left off or filled in.
test "a row with a comma in a number is refused, however its table is laid out" {
  ash = each(7, 120, 1_200, 1_200_300)
  birch = each(600, 45_000)
  (kind, note) = each(("", ""), ("Mail", ""), ("", "Late"))
  cells: List<(Text, Text)> = [
    ("Batch", "N1"),
    ("District", "North"),
    ("Ash", ash.with_commas()),
    ("Birch", birch.with_commas()),
    ("Type", kind),
    ("Note", note),
  ]

  for order in orders_of(cells.size) {
    headings = order.map(i => cells[i].0).join(",")
    batches = "Time,{headings}\n21:00,{order.map(i => cells[i].1).join(",")}"
    expect lines_to_mend(pasted(batches)).is_empty() == (ash < 1_000 and birch < 1_000)
  }
}

// A row that's spaced may stop at its last figure, and one that isn't keeps its empty cells.
test "a row is accepted just when each of its numbers is there, and in one piece" {
  ash = each(120, 1_200, 1_200_300)
  blank = each("", "3", "300")
  gap = each(",", ", ")
  cells: List<(Text, Text)> = [
    ("Ash", ash.with_commas()),
    ("Birch", "600"),
    ("Blank", blank),
    ("Time{gap}Batch{gap}District", "21:00{gap}N1{gap}North"),
    ("Note", ""),
  ]

  for order in orders_of(cells.size) {
    var row = order.map(i => cells[i].1)
    while gap == ", " and row.last() == "" { _ = row.pop() }
    batches = "{order.map(i => cells[i].0).join(gap)}\n{row.join(gap)}"
    expect lines_to_mend(pasted(batches)).is_empty() == (ash < 1_000 and blank != "")
  }
}

fn orders_of(size: Size) -> List<List<Int>> {
  if size == 0 { return [[]] }
  orders_of(size - 1).flat_map(order => {
    List.filled_by(size, at => order[..at] + [size - 1] + order[at..])
  })
}

expect lines_to_mend(pasted("")) == ["batches 1: Paste a row of headings, and at least one batch."]
expect lines_to_mend(pasted(header)) == ["batches 1: Paste at least one batch under the headings."]
expect lines_to_mend(pasted("22:00,N1,North,60,40"))[0].contains("The first row has to be headings")

expect lines_to_mend(pasted("Time,Batch,Ward,Ash"))
  == ["batches 1: Give at least two candidates a column."]

expect lines_to_mend(pasted(one_batch, expected: "District,Voters"))[0]
  .contains("“Voters” doesn't belong")

test "reports read back from the rows that they're written as" (first: Draw, rest: List<Draw>) {
  var source = Source { batches: header, corrections: header }
  var written = List<Text>(), seen = Set<Int>(), corrected = Set<(Int, Int)>()
  for draw in ([first] + rest).sorted_by(draw => draw.time) {
    row = "22:0{draw.time},B{draw.batch},D{draw.district},K{draw.kind},{draw.votes[0]},{draw.votes[1]},{draw.blank}\n"
    if corrected.has((draw.batch, draw.time)) { continue }
    if seen.has(draw.batch) {
      source.corrections += row
      corrected.add((draw.batch, draw.time))
    } else {
      source.batches += row
    }

    seen.add(draw.batch)
    written.push(row)
  }

  count = count_in(source.with_rest_as_candidates())
  rows = count.reports.map(it => {
    names = [count.batches[it.batch].name, count.districts[it.district].name, count.kinds[it.kind]]
    blank = it.ballots - it.votes[0] - it.votes[1]
    "{clock.time_of_day(it.time)},{names.join(",")},{it.votes[0]},{it.votes[1]},{blank}\n"
  })

  expect rows.sorted() == written.sorted()
}

test "a correction in the same minute as its batch replaces it" {
  count = count_in(pasted(one_batch, fix_header + "22:00,N1,4,6,0"))
  expect Ledger(count).tally_at(22 * clock.hour) == Tally { votes: [4, 6], counted: [10] }
}

type Gap = comma | tab | semicolon
type Rank = Int where 0 <= it <= 9

// The proofs take the count as it was read, so this goes from the pasted text to the totals. Each
// row's rank says where in its table it's pasted, and the times run through midnight.
test "pasted rows in any order add up as a clerk's would, blanks and refilings too" (
  first: (Draw, Rank),
  rest: List<(Draw, Rank)>,
  gap: Gap,
) {
  times = ["22:00", "11:00 pm", "23:59:59", "0:00", "3:00 am", "11:59"]
  seconds = [79_200, 82_800, 86_399, 86_400, 97_200, 129_540]
  var batches = List<(Rank, Text)>(), corrections = List<(Rank, Text)>(), told = List<Draw>()
  for (draw, rank) in ([first] + rest).sorted_by(it => it.0.time) {
    earlier = told.filter(it => it.batch == draw.batch)
    if earlier.size > 1 and earlier.last()?.time == draw.time { continue }
    (ash, birch, time) = (draw.votes[0], draw.votes[1], times[draw.time])
    if earlier.is_empty() {
      batches.push((rank, "{time}|B{draw.batch}|D{draw.district}|{ash}|{birch}|{draw.blank}"))
    } else {
      total = ash + birch + draw.blank
      corrections.push((rank, "{total}|{birch}|{ash}|d{draw.district}|b{draw.batch}|{time}"))
    }

    told.push(draw)
  }

  source = pasted(
    table_of("Time|Batch|Ward|Ash|Birch|Blank", batches, gap),
    table_of("Total|Birch|Ash|Ward|Batch|Time", corrections, gap),
  )

  ledger = Ledger(count_in(source))
  for step, second in seconds {
    latest = Map.of(told.filter(it => it.time <= step), it => (it.batch, it)).values()
    tally = ledger.tally_at(second)
    expect tally.votes == [latest.sum(it => it.votes[0]), latest.sum(it => it.votes[1])]
    for i, district in ledger.count.districts {
      local = latest.filter(it => "d{it.district}" == district.name.lower_ascii())
      expect tally.counted[i] == local.sum(it => it.votes[0] + it.votes[1] + it.blank)
    }
  }
}

fn table_of(headings: Str, rows: [(Rank, Text)], gap: Gap) -> Text {
  text = "{headings}\n{rows.sorted_by(row => row.0).map(row => row.1).join("\n")}"
  text.replace("|", match gap {
    :comma => ","
    :tab => "\t"
    :semicolon => "; "
  })
}

test "whatever two notes hold, both rows are counted or the count is refused" {
  notes: List<Text> = [
    "", "a", "\"a", "a\"", "\"a\"", "\"a,", "\"", "\"\"", "\"a\"\"", " \"a", "a\\",
  ]
  (one, other, end) = (notes[each(0..notes.size)], notes[each(0..notes.size)], each("\n", "\r"))
  rows = "23:00,N1,1,2,0,{one}{end}23:30,N1,3,4,0,{other}"
  source = pasted(one_batch, "Time,Batch,Ash,Birch,Blank,Note{end}{rows}")
  match read_count(source) {
    :sound(count) => expect count.reports.map(report => report.votes[0]) == [60, 1, 3]
    :flawed(_) => expect one.has('"') or other.has('"')
    :unmarked => panic("every heading has a mark")
  }
}

test "a batch too large to add up exactly is refused" {
  expect lines_to_mend(pasted(header + "22:00,N1,North,Mail,999999999,0,0")).is_empty()
  expect lines_to_mend(pasted(header + "22:00,N1,North,Mail,999999999,0,1"))
    == ["batches 2: That's too many ballots for one batch."]
}

test "no text makes the reader panic" (batches: Text, corrections: Text, expected: Text) {
  _ = read_count(Source { batches, corrections, expected })
  _ = read_count(pasted(batches, corrections, expected))
  _ = read_count(pasted(one_batch, fix_header + corrections, expected))
  _ = read_count(pasted(header + batches, expected: "Ward,Expected\n" + expected))
}

test "a batch from the afternoon isn't put after the evening's, on the next day" {
  batches = "Time, Batch, District, Ash, Birch\n16:30, N1, North, 10, 60\n18:00, S1, South, 90, 10"
  expect lines_to_mend(pasted(batches)) == [
    "batches 2: “16:30” could be on election day or the next. Give every time a date, as in 2026-11-03 16:30.",
  ]
}

test "in any table, a time needs a date just when it's in the afternoon" {
  (hour, (minutes, seconds)) = (each(0..24), each(("00", 0), ("30", 1_800), ("59:59", 3_599)))
  time = each(
    "{hour}:{minutes}",
    "{(hour + 11) % 12 + 1}:{minutes} {if hour < 12 { "am" } else { "pm" }}",
  )
  (box, date) = (Box.all[each(0..3)], each("", "2026-11-04 "))
  dusk = if date == "" { "17:00" } else { "2026-11-03 17:00" }
  source = pasted(
    "{header}{if box == :batches { date + time } else { dusk }},N1,North,Mail,6,4,0",
    if box == :corrections { "{fix_header}{date}{time},N1,4,6,0" } else { "" },
    if box == :expected { "Ward,Expected,Time\nNorth,10,{date}{time}" } else { "" },
  )

  if date == "" and 12 <= hour < 17 {
    [problem] = lines_to_mend(source)[..] else panic("{time} has to be the one line to mend")
    expect problem.starts_with("{box.name} 2: ") and problem.contains("Give every time a date")
  } else {
    count = count_in(source)
    read =
      count.districts[0].estimates.first()?.since else count.reports[count.reports.size - 1].time
    is_next_day = date != "" or hour < 12
    since_dusk = (hour - 17) * clock.hour + seconds + (if is_next_day { clock.day } else { 0 })
    expect clock.read_stamp(dusk)?.time == read - since_dusk
  }
}
