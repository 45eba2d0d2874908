// Spaces never tell two names apart, in any of the three tables.
import ./panels/verdict { verdict_on }
import ./paste/box { Box }
import ./paste/marks { Choice }
import ./paste/source { Source }
import ./pasting { count_in, lines_to_mend, night_of, pasted, places_to_mend }
import ./words

fn source_with(rows: Str, corrections: Str = "", district: Str = "North") -> Source {
  pasted(
    "Time, Batch, District, Ash, Birch\n{rows}",
    "Time, Batch, Ash, Birch\n{corrections}",
    "District, Expected\n{district}, 1000",
  )
}

test "a batch that's repeated with other spaces in its name is a line to mend" {
  (first, second) = each(("H 1", "H1"), ("H-1", "H - 1"))
  rows = "21:00, {first}, North, 300, 100\n21:05, {second}, North, 300, 100"
  expect lines_to_mend(source_with(rows))
    == ["batches 3: There's already a batch {second}. If this replaces it, it's a correction."]
}

test "a correction finds its batch without the space, and is shown with it" {
  night = night_of(source_with("21:00, H 1, North, 300, 100", "22:00, H1, 100, 300"))
  expect verdict_on(night).headline == "Birch leads by 200, and can still be caught"
  expect night.ledger.entries.map(entry => words.entry_name(night, entry))
    == ["Batch H 1", "Correction to H 1"]
}

test "a district is one district, with or without its space" {
  rows = "21:00, 1, Ward 1, 300, 100\n21:05, 2, Ward1, 300, 100"
  night = night_of(source_with(rows, district: "WARD1"))
  expect night.count().districts.map(it => it.name) == ["Ward 1"]
  expect verdict_on(night).headline == "Ash passed beyond reach at 21:05"
  expect night.closing().outstanding == 200
}

test "a no-break space, as a web page has, doesn't make a new batch or a new candidate" {
  rows = "22:00,N 1,North,Mail,60,40,1\n22:00,N\u{a0}1,North,Mail,60,40,1"
  expect lines_to_mend(pasted("Time,Batch,District,Type,Ash,Birch,Blank\n{rows}"))
    == ["batches 3: There's already a batch N\u{a0}1. If this replaces it, it's a correction."]
  batches = "Time,Batch,District,Ash,Birch,Total\u{a0}votes\n22:00,N1,North,60,40,100"
  expect count_in(pasted(batches)).candidates == ["Ash", "Birch"]
}

test "a count reads the same, whichever of its spaces is written in another way" {
  texts: List<Text> = [
    "Reported at,Batch id,Ward,Ballot type,Ann Ash,Birch,Total votes\n"
      + "9:05 pm,N 1,Old Town,By mail,60,40,101\n9:10 pm,N 2,Old Town,By mail,6,4,10",
    "As of,Batch,Type,Ann Ash,Birch,Total ballots\n3:00 am,N 1,By mail,40,60,101",
    "Ward,Ballots expected\nOld Town,200",
  ]

  whole = texts.join("|")
  at = each(0..whole.size)
  if whole[at] != ' ' { return }
  space = each("  ", "\u{a0}", "\u{202f}", " \u{2009}")
  changed = "{whole[..at]}{space}{whole[at + 1..]}".split('|').list()
  count = count_in(pasted(changed[0], changed[1], changed[2]))
  plain = count_in(pasted(texts[0], texts[1], texts[2]))
  expect count.reports == plain.reports
  expect count.districts.map(it => it.estimates) == plain.districts.map(it => it.estimates)
}

// Each name is between bars. The batches have their headings twice, and two that share a name.
const tables: List<Text> = [
  """
    |Reported at|,|Batch id|,|Ward|,|Ballot type|,|Ann Ash|,|Birch|,|Scanner no|,|Undervotes|
    21:00,|N 1|,|Old Town|,|By mail|,60,40,7,1
    |Reported at|,|Batch id|,|Ward|,|Ballot type|,|Ann Ash|,|Birch|,|Scanner no|,|Undervotes|
    21:10,|N 2|,|Old Town|,|By mail|,6,4,7,0
    21:20,|N 1|,|Quay|,|Day|,5,9,8,2
    """,
  """
    |As of|,|Batch|,|District|,|Type|,|Birch|,|Ann Ash|,|Scanner no|,|Total votes|
    03:00,|N 1|,|Old Town|,|Day|,60,40,7,101
    """,
  """
    |Precinct|,|Kind|,|Ballots expected|,|Left|,|Timestamp|
    |Old Town|,,200,,
    |Quay|,|By mail|,,5,22:00
    """,
]

type Space = nothing | plain | no_break | several

// Takes the spaces out of each name, and puts the drawn ones in turn between its letters.
fn respaced(texts: [Text], spaces: [Space]) -> List<Text> {
  var written = "", is_name = false, turn = 0
  for letter in texts.join("#").chars {
    if letter == '|' {
      is_name = not is_name
    } else if not is_name {
      written.push_char(letter)
    } else if letter != ' ' {
      written.push_char(letter)
      written += ["", " ", "\u{a0}", " \u{2009} "][Int(spaces[turn % spaces.size])]
      turn += 1
    }
  }

  written.split('#').list().map(text => "{text}")
}

fn source_of(texts: [Text]) -> Source {
  marks: List<Choice> = [
    Choice { heading: "ann ash", mark: :candidate },
    Choice { heading: "birch", mark: :candidate },
    Choice { heading: "scanner no", mark: :left_out },
  ]

  Source { batches: texts[0], corrections: texts[1], expected: texts[2], marks }
}

test "a count reads the same, wherever its names and headings have spaces" (
  first: Space,
  rest: List<Space>,
) {
  plain = count_in(source_of(tables.map(it => it.replace("|", ""))))
  count = count_in(source_of(respaced(tables, [first] + rest)))
  expect count.reports == plain.reports
  expect count.districts.map(it => it.estimates) == plain.districts.map(it => it.estimates)
  expect count.batches.map(it => it.is_shared) == [true, false, true]
}

test "a row of totals, or one that repeats another, is refused, however it's spaced" (
  first: Space,
  rest: List<Space>,
) {
  for (box, more) in [
    (0, "\n21:30,|N 2|,|Old Town|,|Day|,1,1,7,0"),
    (0, "\n21:30,|Grand total|,|Quay|,|Day|,1,1,7,0"),
    (1, "\n03:00,|N 1|,|Old Town|,|Day|,1,1,7,2"),
    (2, "\n|Quay|,|By mail|,,6,22:00"),
  ] {
    var texts = copy tables
    texts[box] += more
    expect places_to_mend(source_of(respaced(texts, [first] + rest)))
      == ["{Box.all[box].name} {texts[box].lines().size}"]
  }
}
