import ./reader { Reading, read_count }
import ./source { Source }

const batches = """
  Time|Batch|Ward|Ash|Birch|Blank|Type
  21:00|N1|North|120|600|5|Mail
  22:00|S1|South|500|900|200|Day
  """

const corrections = "Time|Batch|Ward|Ash|Birch|Blank|Note\n03:00|N1|South|600|120|5|Swapped"

fn read_with(heading: Str, mark: Mark, source: Source) -> Reading {
  marks: List<Choice> = [Choice { heading: key_of(heading), mark }]
  read_count(Source { ..source, marks }.with_rest_as_candidates())
}

fn with_column(table: Str, at: Size, heading: Str, cell: Str) -> Text {
  var lines = List<Text>()
  for i, line in table.lines() {
    var cells: List<Text> = line.split('|').list().map(it => "{it}")
    cells.insert(at, if i == 0 { heading } else { cell })
    lines.push(cells.join("|"))
  }

  lines.join("\n")
}

test "a column that's left out changes nothing, wherever it is and whatever it holds" {
  (at, gap) = (each(0..8), each("\t", ",", ", ", ";"))
  cell = each("", "7", "400", "\"1,200\"", "-3.5%", "left", "Total", "16:30", "\"a, b; c\"")
  fixes = each(corrections, with_column(corrections, 7 - at, "SCANNER", cell))
  plain = Source { batches: batches.replace("|", gap), corrections: corrections.replace("|", gap) }
  :sound(count) = read_count(plain.with_rest_as_candidates()) else panic("the count is sound")

  expect read_with("Scanner", :left_out, Source {
    batches: with_column(batches, at, "Scanner", cell).replace("|", gap),
    corrections: fixes.replace("|", gap),
  }) == :sound(count)
}

// Some of these counts are refused, and then the messages have to match too.
test "a heading that's marked as blanks or as the total is read just as Blank or Total is" {
  (mark, known) = each((Mark.blank, "Blank"), (Mark.total, "Total"))
  cell = each("", "none", "5", "179", "180", "185")
  (other, figure) = each(("", ""), ("Spoiled", "5"), ("Ballots", "185"))
  (kept, figures) =
    each(("", ""), ("#", cell), ("Ballots", "190"), ("#,{other}", "{cell},{figure}"))
  source = Source {
    batches: "Time,Batch,Ward,Ash,Birch,#,{other}\n21:00,N1,North,120,60,{cell},{figure}",
    corrections: "Time,Batch,Ash,Birch,{kept}\n23:00,N1,60,120,{figures}",
  }

  renamed = Source {
    batches: source.batches.replace("#", known),
    corrections: source.corrections.replace("#", known),
  }

  match (read_with("#", mark, source), read_count(renamed.with_rest_as_candidates())) {
    (:flawed(found), :flawed(usual)) => expect usual
      == found.map(it => reader.Problem { ..it, message: it.message.replace("#", known) })
    (found, usual) => expect found == usual
  }
}

test "a known heading keeps its meaning, and no mark reaches the expected ballots" {
  mark = Mark.all[each(0..Mark.all.size)]
  source = Source { batches: "Time,Batch,Ward,A. Blank,Birch,Blank,Cast\n21:00,N1,North,9,6,1,0" }
  expect read_with("Blank", mark, source) == read_count(source.with_rest_as_candidates())

  :flawed(problems) = read_with("Cast", mark, Source { ..source, expected: "Ward,Cast\nNorth,5" })
    else panic("the count is flawed")
  expect problems.last()?.message == "The column “Cast” doesn't belong in this table."
}

test "a comma in a number is still noticed in or beside a column that's left out" {
  table = each(
    "Scanner,Ash,Birch,Type\n21:00,N1,North,1,200,120,60",
    "Ash,Birch,Type,Scanner\n21:00,N1,North,1,200,600",
    "Ash,Birch,Scanner\n21:00, N1, North, 1,200, 600",
  )

  :flawed(problems) = read_with("Scanner", :left_out, Source { batches: "Time,Batch,Ward,{table}" })
    else panic("the count is flawed")
  expect problems[0].message.starts_with("Is “1,200” one number or two?")
}
