// What the person said about the headings that the page doesn't know.
import json { Json }
import ./names { key_of }
import ./sheet { Role }

pub table Mark | label: Str      | role: Role {
  candidate    | "Candidate"     | :candidate
  blank        | "Blank ballots" | :blank
  total        | "Total ballots" | :total
  left_out     | "Leave out"     | :left_out
}

pub Mark is Json

// The heading is kept as its `spelling_of`. Its mark lasts through a change of case or spacing.
pub data Choice { heading: Text, mark: Mark }
pub Choice is Json

// A later choice replaces an earlier one.
pub fn mark_of(heading: Str, marks: [Choice]) -> Mark? {
  name = key_of(heading)
  marks.last_where(choice => key_of(choice.heading) == name)?.mark
}
