// The steps from pasted text to a count, which the tests share.
import ./clock
import ./paste/reader { read_count }
import ./paste/source { Source }
import ./rules/count { Count, Time }
import ./rules/night { Night }

// Three tables, with every unknown heading marked as a candidate.
pub fn pasted(batches: Str, corrections: Str = "", expected: Str = "") -> Source {
  Source { batches, corrections, expected }.with_rest_as_candidates()
}

pub fn count_in(source: Source) -> Count {
  :sound(count) = read_count(source) else panic("refused: {lines_to_mend(source).join(" ")}")
  count
}

pub fn night_of(source: Source) -> Night { Night(count_in(source)) }

// Gives "batches 3: This batch has no name." for each, so a sound count has none.
pub fn lines_to_mend(source: Source) -> List<Text> {
  match read_count(source) {
    :sound(_) => []
    :flawed(problems) => problems.map(it => "{it.box.name} {it.line}: {it.message}")
    :unmarked => panic("a heading has no mark")
  }
}

// Gives just "batches 3" for each.
pub fn places_to_mend(source: Source) -> List<Text> {
  lines_to_mend(source).map(line => "{line.cut(':').0}")
}

pub fn at(time: Str) -> Time { clock.read_stamp(time)?.time else panic("that isn't a time") }
