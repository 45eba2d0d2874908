// Numbers of ballots as people write them.
import unicode
import ../rules/count { Ballots }

// Reads "12400", "12,400" or "12 400".
pub fn read_ballots(cell: Str) -> Ballots? {
  commas = unicode.words(cell).join(",")
  groups = commas.split(',').list()
  is_grouped = 1 <= groups[0].size <= 3 and groups[1..].all(group => group.size == 3)
  if groups.size > 1 and not is_grouped { return none }
  Ballots.of(try groups.join("").parse_digits(10))
}
