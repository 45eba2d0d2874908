import ../panels/verdict { verdict_on }
import ../pasting { count_in, lines_to_mend, night_of, pasted }
import ./reader { read_count }
import ./source { Source }

const batches = """
  Time|Batch|Ward|Ash|Birch|Blank|Type
  21:00|N1|North|120|600|5|Mail
  22:00|S1|South|500|900|200|Day
  """

const corrections = "Time|Batch|Ward|Ash|Birch|Blank|Note\n03:00|N1|South|600|120|5|Swapped"

// Any other heading that the page doesn't know is a candidate.
fn marked(heading: Str, mark: Mark, source: Source) -> Source {
  marks: List<Choice> = [Choice { heading: key_of(heading), mark }]
  Source { ..source, marks }.with_rest_as_candidates()
}

fn with_column(table: Str, at: Size, heading: Str, cell: Str) -> Text {
  var lines = List<Text>()
  for i, line in table.lines() {
    var cells: List<Text> = line.split('|').list().map(it => "{it}")
    cells.insert(at, if i == 0 { heading } else { cell })
    lines.push(cells.join("|"))
  }

  lines.join("\n")
}

test "a column that's left out changes nothing, wherever it is and whatever it holds" {
  (at, gap) = (each(0..8), each("\t", ",", ", ", ";"))
  cell = each("", "7", "400", "\"1,200\"", "-3.5%", "left", "Total", "16:30", "\"a, b; c\"")
  fixes = each(corrections, with_column(corrections, 7 - at, "SCANNER", cell))
  plain = pasted(batches.replace("|", gap), corrections.replace("|", gap))
  source = marked("Scanner", :left_out, Source {
    batches: with_column(batches, at, "Scanner", cell).replace("|", gap),
    corrections: fixes.replace("|", gap),
  })

  expect count_in(source) == count_in(plain)
}

// Some of these counts are refused, and then the messages have to match too.
test "a heading that's marked as blanks or as the total is read just as Blank or Total is" {
  (mark, known) = each((Mark.blank, "Blank"), (Mark.total, "Total"))
  cell = each("", "none", "5", "179", "180", "185")
  (other, figure) = each(("", ""), ("Spoiled", "5"), ("Ballots", "185"))
  (kept, figures) =
    each(("", ""), ("#", cell), ("Ballots", "190"), ("#,{other}", "{cell},{figure}"))
  source = Source {
    batches: "Time,Batch,Ward,Ash,Birch,#,{other}\n21:00,N1,North,120,60,{cell},{figure}",
    corrections: "Time,Batch,Ash,Birch,{kept}\n23:00,N1,60,120,{figures}",
  }

  renamed = pasted(source.batches.replace("#", known), source.corrections.replace("#", known))
  match (read_count(marked("#", mark, source)), read_count(renamed)) {
    (:flawed(found), :flawed(usual)) => expect usual
      == found.map(it => reader.Problem { ..it, message: it.message.replace("#", known) })
    (found, usual) => expect found == usual
  }
}

test "a known heading keeps its meaning, and no mark reaches the expected ballots" {
  mark = Mark.all[each(0..Mark.all.size)]
  source = Source { batches: "Time,Batch,Ward,A. Blank,Birch,Blank,Cast\n21:00,N1,North,9,6,1,0" }
  expect read_count(marked("Blank", mark, source)) == read_count(source.with_rest_as_candidates())

  with_cast = marked("Cast", mark, Source { ..source, expected: "Ward,Cast\nNorth,5" })
  expect lines_to_mend(with_cast).last()
    == "expected 1: The column “Cast” doesn't belong in this table."
}

test "a comma in a number is still noticed in or beside a column that's left out" {
  table = each(
    "Scanner,Ash,Birch,Type\n21:00,N1,North,1,200,120,60",
    "Ash,Birch,Type,Scanner\n21:00,N1,North,1,200,600",
    "Ash,Birch,Scanner\n21:00, N1, North, 1,200, 600",
  )

  source = marked("Scanner", :left_out, Source { batches: "Time,Batch,Ward,{table}" })
  expect lines_to_mend(source)[0].starts_with("batches 2: Is “1,200” one number or two?")
}

const scanned = "Time|Batch|District|Type|Ash|Birch|Scanner\n21:00|1|North|Day|300|100|3"
const too_few = "This row has too few cells. Since a column is left out, give each heading a cell, even an empty one."

fn without_scanner(rows: Str, fixes: Str, gap: Str) -> Source {
  marked("Scanner", :left_out, Source {
    batches: rows.replace("|", gap),
    corrections: fixes.replace("|", gap),
    expected: "District, Expected\nNorth, 1000",
  })
}

test "beside a left-out column, a batch needs a cell for every heading, if only an empty one" {
  gap = each(", ", ",", "\t", ";")
  for row in ["22:00|2|North|100|300|4", "22:00|2|North|Day|300|4"] {
    expect lines_to_mend(without_scanner("{scanned}\n{row}", "", gap)) == ["batches 3: {too_few}"]
  }

  for row in ["22:00|2|North||100|300|4", "22:00|2|North|Day|100|300|"] {
    night = night_of(without_scanner("{scanned}\n{row}", "", gap))
    expect verdict_on(night).headline == "First place is tied"
  }
}

test "so does a correction, but only if its own table has a left-out column" {
  gap = each(", ", ",", "\t", ";")
  fixes = each(
    "Time|Batch|Type|Ash|Birch|Scanner\n22:00|1|100|300|3",
    "Time|Batch|Type|Ash|Birch|Scanner|Note\n22:00|1|100|300|3|Swapped",
  )

  expect lines_to_mend(without_scanner(scanned, fixes, gap)) == ["corrections 2: {too_few}"]
  night = night_of(without_scanner(scanned, "Time|Batch|Ash|Birch|Note\n22:00|1|100|300", gap))
  expect verdict_on(night).headline == "Birch leads by 200, and can still be caught"
}

type Rank = Int where 0 <= it <= 7

// The ranks put the columns in order, and the cells at the positions in `lost` are taken out. Every
// name is a number, so any cell could pass for its neighbor.
test "a row beside a left-out column gives its own figures, or is refused for a cell that it lacks" (
  ranks: [Rank; 8],
  lost: List<Rank>,
  has_kind: Bool,
  has_scanner: Bool,
  has_note: Bool,
) {
  cells: List<(Text, Text)> = [
    ("Time", "23:00"),
    ("Batch", "1"),
    ("Ward", "2"),
    ("Type", if has_kind { "3" } else { "" }),
    ("Ash", "40"),
    ("Birch", "50"),
    ("Scanner", if has_scanner { "6" } else { "" }),
    ("Note", if has_note { "Late" } else { "" }),
  ]

  order = List.filled_by(8, i => i).sorted_by(i => ranks[i])
  for gap in [",", ", ", "\t", ";", " | "] {
    for quote in ["", "\""] {
      for missing in [[], lost[..min(lost.size, 2)]] {
        row = order.filter(i => not missing.has(i)).map(i => "{quote}{cells[i].1}{quote}")
        table = "{order.map(i => cells[i].0).join(gap)}\n{row.join(gap)}"
        for source in [
          Source { batches: table },
          Source { batches: "Time,Batch,Ward,Ash,Birch\n21:00,1,2,7,8", corrections: table },
        ] {
          match read_count(marked("Scanner", :left_out, source)) {
            :sound(count) => expect missing.is_empty()
              and count.reports.last()?.votes
                == count.candidates.map(name => if name == "Ash" { 40 } else { 50 })
            else => expect not missing.is_empty()
          }
        }
      }
    }
  }
}
