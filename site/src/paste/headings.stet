// What a heading means. The page knows some headings, and the person marks the others.
import unicode
import ./box { Box }
import ./marks { Choice, Mark, mark_of }
import ./names { key_of }
import ./rows { headings_in }

// What a column holds, and the headings that the page knows it by.
pub table Role | headings: List<Text> {
  time         | ["time", "reported", "reported at", "timestamp", "as of"]
  batch        | ["batch", "batch id", "id"]
  district     | ["district", "ward", "precinct"]
  kind         | ["type", "ballot type", "kind", "method"]
  blank        | ["blank", "blanks", "spoiled", "spoilt", "invalid", "rejected", "undervotes", "overvotes"]
  total        | ["total", "ballots", "total ballots", "total votes"]
  expected     | ["expected", "expected ballots", "ballots expected"]
  note         | ["note", "notes", "reason", "comment"]
  left         | ["left"]
  // No heading means these by itself. They come from a mark, or from the lack of one.
  candidate    | []
  left_out     | []
  unmarked     | []
}

pub fn Role.is_number(self) -> Bool { self is :candidate | :blank | :total | :expected | :left }

// Outside the expected ballots, “Left” may be a candidate.
fn Role.is_known_in(self, box: Box) -> Bool { self != :left or box == :expected }

table role_for(mark: Mark) -> Role {
  :candidate => :candidate
  :blank     => :blank
  :total     => :total
  :left_out  => :left_out
}

pub fn role_of(heading: Str, box: Box, marks: [Choice]) -> Role {
  // No heading is a candidate unless the person said so.
  claim if result == :candidate { mark_of(heading, marks) == Mark.candidate }

  if mark_in_force(heading, box, marks) is some(mark) { return role_for(mark) }
  known_role(heading, box) else :unmarked
}

// The editor asks about these. They're found even if the table has mistakes in it.
pub fn headings_to_mark(batches: Str, marks: [Choice]) -> List<Text> {
  headings_in(batches).filter(heading => {
    mark_in_force(heading, :batches, marks) is not none or known_role(heading, :batches) is none
  })
}

fn known_role(heading: Str, box: Box) -> Role? {
  name = key_of(heading)
  Role.all.first_where(
    role => role.is_known_in(box) and role.headings.any(it => key_of(it) == name)
  )
}

// Marks are for the batches and their corrections. A known heading ignores its mark, unless an
// older saved count may depend on that.
fn mark_in_force(heading: Str, box: Box, marks: [Choice]) -> Mark? {
  if box == :expected or was_known_to_older_saves(heading) { return none }
  mark_of(heading, marks)
}

// The rest of this file is for saved counts.

// The page used to know a heading only if it was spaced as it's listed. So “Under Votes” was
// unknown, and a saved count may have a mark for it.
fn was_known_to_older_saves(heading: Str) -> Bool {
  spelling = saved_spelling(heading)
  Role.all.any(role => role.is_known_in(:batches) and role.headings.has(spelling))
}

// Before there were marks, every heading that the page didn't know was a candidate.
pub fn candidates_in_older_save(batches: Str) -> List<Text> {
  headings_in(batches).filter(heading => not was_known_to_older_saves(heading))
}

// A mark in the form in which it's saved.
pub fn choice_for(heading: Str, mark: Mark) -> Choice {
  Choice { heading: saved_spelling(heading), mark }
}

// This keeps one space between words, where `key_of` keeps none.
fn saved_spelling(heading: Str) -> Text { unicode.name_key(unicode.words(heading).join(" ")) }
