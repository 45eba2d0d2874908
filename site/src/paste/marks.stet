// What the person said about the headings that the page doesn't know.
import json { Json }
import ./names { key_of }

pub table Mark | label: Str {
  candidate    | "Candidate"
  blank        | "Blank ballots"
  total        | "Total ballots"
  left_out     | "Leave out"
}

pub Mark is Json

// A heading's mark lasts through a change of case or spacing. `headings.choice_for` makes these.
pub data Choice { heading: Text, mark: Mark }
pub Choice is Json

// A later choice replaces an earlier one.
pub fn mark_of(heading: Str, marks: [Choice]) -> Mark? {
  name = key_of(heading)
  marks.last_where(choice => key_of(choice.heading) == name)?.mark
}
