// Spaces never tell two names apart, in any of the three tables.
import ./panels/verdict { verdict_on }
import ./paste/reader { read_count }
import ./paste/source { Source }
import ./rules/night { Night }
import ./words

fn source_with(rows: Str, corrections: Str = "", district: Str = "North") -> Source {
  Source {
    batches: "Time, Batch, District, Ash, Birch\n{rows}",
    corrections: "Time, Batch, Ash, Birch\n{corrections}",
    expected: "District, Expected\n{district}, 1000",
  }.with_rest_as_candidates()
}

fn night_of(source: Source) -> Night {
  :sound(count) = read_count(source) else panic("the count has a mistake")
  Night(count)
}

test "a batch that's repeated with other spaces in its name is a line to mend" {
  (first, second) = each(("H 1", "H1"), ("H-1", "H - 1"))
  rows = "21:00, {first}, North, 300, 100\n21:05, {second}, North, 300, 100"
  :flawed(problems) = read_count(source_with(rows)) else panic("the batch was counted twice")
  expect problems.map(it => "{it.line}: {it.message}")
    == ["3: There's already a batch {second}. If this replaces it, it's a correction."]
}

test "a correction finds its batch without the space, and is shown with it" {
  night = night_of(source_with("21:00, H 1, North, 300, 100", "22:00, H1, 100, 300"))
  expect verdict_on(night).headline == "Birch leads by 200, and can still be caught"
  expect night.ledger.entries.map(entry => words.entry_name(night, entry))
    == ["Batch H 1", "Correction to H 1"]
}

test "a district is one district, with or without its space" {
  rows = "21:00, 1, Ward 1, 300, 100\n21:05, 2, Ward1, 300, 100"
  night = night_of(source_with(rows, district: "WARD1"))
  expect night.count().districts.map(it => it.name) == ["Ward 1"]
  expect verdict_on(night).headline == "Ash passed beyond reach at 21:05"
  expect night.closing().outstanding == 200
}
