// A count as it was pasted. This is what's saved, so that it can always be edited again.
import json { Json }
import ./marks { Choice, mark_of }
import ./sheet { Sheet, key_of, read_sheet, unknown_headings }

pub data Source {
  title: Text = "",
  batches: Text = "",
  corrections: Text = "",
  expected: Text = "",
  marks: List<Choice> = [],
}

pub Source is Json {
  is_saved = true
  version = 2

  fn upgrade(take old: SourceV1) -> Source {
    Source {
      title: old.title,
      batches: old.batches,
      corrections: old.corrections,
      expected: old.expected,
    }.with_rest_as_candidates()
  }
}

// This was saved before there were marks, when every unknown heading was a candidate.
data SourceV1 { title: Text = "", batches: Text = "", corrections: Text = "", expected: Text = "" }
pub SourceV1 is Json

pub fn Source.unmarked(self) -> List<Text> {
  unknown_headings(@batches).filter(heading => mark_of(heading, @marks) is none)
}

pub fn Source.with_rest_as_candidates(self) -> Source {
  rest = @unmarked().map(heading => Choice { heading: key_of(heading), mark: :candidate })
  Source { ..self, marks: @marks + rest }
}

pub table Box | label: Str {
  batches     | "Batches"
  corrections | "Corrections"
  expected    | "Expected ballots"
}

pub fn Source.text(self, box: Box) -> Str {
  match box {
    :batches => @batches
    :corrections => @corrections
    :expected => @expected
  }
}

// The marks are for the batches and their corrections.
pub fn Source.sheet(self, box: Box) -> Sheet {
  if box == :expected {
    read_sheet(@expected, knows_left: true)
  } else {
    read_sheet(@text(box), marks: @marks)
  }
}
