// Spaces never tell two names apart, in any of the three tables.
import ./panels/verdict { verdict_on }
import ./paste/marks { Choice }
import ./paste/reader { Reading, read_count }
import ./paste/source { Source }
import ./rules/night { Night }
import ./words

fn source_with(rows: Str, corrections: Str = "", district: Str = "North") -> Source {
  Source {
    batches: "Time, Batch, District, Ash, Birch\n{rows}",
    corrections: "Time, Batch, Ash, Birch\n{corrections}",
    expected: "District, Expected\n{district}, 1000",
  }.with_rest_as_candidates()
}

fn night_of(source: Source) -> Night {
  :sound(count) = read_count(source) else panic("the count has a mistake")
  Night(count)
}

test "a batch that's repeated with other spaces in its name is a line to mend" {
  (first, second) = each(("H 1", "H1"), ("H-1", "H - 1"))
  rows = "21:00, {first}, North, 300, 100\n21:05, {second}, North, 300, 100"
  :flawed(problems) = read_count(source_with(rows)) else panic("the batch was counted twice")
  expect problems.map(it => "{it.line}: {it.message}")
    == ["3: There's already a batch {second}. If this replaces it, it's a correction."]
}

test "a correction finds its batch without the space, and is shown with it" {
  night = night_of(source_with("21:00, H 1, North, 300, 100", "22:00, H1, 100, 300"))
  expect verdict_on(night).headline == "Birch leads by 200, and can still be caught"
  expect night.ledger.entries.map(entry => words.entry_name(night, entry))
    == ["Batch H 1", "Correction to H 1"]
}

test "a district is one district, with or without its space" {
  rows = "21:00, 1, Ward 1, 300, 100\n21:05, 2, Ward1, 300, 100"
  night = night_of(source_with(rows, district: "WARD1"))
  expect night.count().districts.map(it => it.name) == ["Ward 1"]
  expect verdict_on(night).headline == "Ash passed beyond reach at 21:05"
  expect night.closing().outstanding == 200
}

// Each name is between bars. The batches have their headings twice, and two that share a name.
const tables: List<Text> = [
  """
    |Reported at|,|Batch id|,|Ward|,|Ballot type|,|Ann Ash|,|Birch|,|Scanner no|,|Undervotes|
    21:00,|N 1|,|Old Town|,|By mail|,60,40,7,1
    |Reported at|,|Batch id|,|Ward|,|Ballot type|,|Ann Ash|,|Birch|,|Scanner no|,|Undervotes|
    21:10,|N 2|,|Old Town|,|By mail|,6,4,7,0
    21:20,|N 1|,|Quay|,|Day|,5,9,8,2
    """,
  """
    |As of|,|Batch|,|District|,|Type|,|Birch|,|Ann Ash|,|Scanner no|,|Total votes|
    03:00,|N 1|,|Old Town|,|Day|,60,40,7,101
    """,
  """
    |Precinct|,|Kind|,|Ballots expected|,|Left|,|Timestamp|
    |Old Town|,,200,,
    |Quay|,|By mail|,,5,22:00
    """,
]

type Space = nothing | plain | no_break | several

// Takes the spaces out of each name, and puts the drawn ones in turn between its letters.
fn respaced(texts: [Text], spaces: [Space]) -> List<Text> {
  var written = "", is_name = false, turn = 0
  for letter in texts.join("#").chars {
    if letter == '|' {
      is_name = not is_name
    } else if not is_name {
      written.push_char(letter)
    } else if letter != ' ' {
      written.push_char(letter)
      written += ["", " ", "\u{a0}", " \u{2009} "][Int(spaces[turn % spaces.size])]
      turn += 1
    }
  }

  written.split('#').list().map(text => "{text}")
}

fn read_tables(texts: [Text]) -> Reading {
  marks: List<Choice> = [
    Choice { heading: "ann ash", mark: :candidate },
    Choice { heading: "birch", mark: :candidate },
    Choice { heading: "scanner no", mark: :left_out },
  ]

  read_count(Source { batches: texts[0], corrections: texts[1], expected: texts[2], marks })
}

test "a count reads the same, wherever its names and headings have spaces" (
  first: Space,
  rest: List<Space>,
) {
  :sound(plain) = read_tables(tables.map(it => it.replace("|", ""))) else panic("this is sound")
  :sound(count) = read_tables(respaced(tables, [first] + rest)) else panic("it was refused")
  expect count.reports == plain.reports
  expect count.districts.map(it => it.estimates) == plain.districts.map(it => it.estimates)
  expect count.batches.map(it => it.is_shared) == [true, false, true]
}

test "a row of totals, or one that repeats another, is refused, however it's spaced" (
  first: Space,
  rest: List<Space>,
) {
  for (box, more) in [
    (0, "\n21:30,|N 2|,|Old Town|,|Day|,1,1,7,0"),
    (0, "\n21:30,|Grand total|,|Quay|,|Day|,1,1,7,0"),
    (1, "\n03:00,|N 1|,|Old Town|,|Day|,1,1,7,2"),
    (2, "\n|Quay|,|By mail|,,6,22:00"),
  ] {
    var texts = copy tables
    texts[box] += more
    :flawed(problems) = read_tables(respaced(texts, [first] + rest)) else panic("{more} was taken")
    expect problems.map(it => (Int(it.box), it.line)) == [(box, texts[box].lines().size)]
  }
}
