// A count as it was pasted. This is what's saved, so that it can always be edited again.
import json { Json }
import ./marks { Choice, mark_of }
import ./sheet { Sheet, headings_to_mark, read_sheet, spelling_of, unlisted_headings }

pub data Source {
  title: Text = "",
  batches: Text = "",
  corrections: Text = "",
  expected: Text = "",
  marks: List<Choice> = [],
}

pub Source is Json {
  is_saved = true
  version = 2

  fn upgrade(take old: SourceV1) -> Source {
    Source {
      title: old.title,
      batches: old.batches,
      corrections: old.corrections,
      expected: old.expected,
      marks: as_candidates(unlisted_headings(old.batches)),
    }
  }
}

// This was saved before there were marks, when every unlisted heading was a candidate.
data SourceV1 { title: Text = "", batches: Text = "", corrections: Text = "", expected: Text = "" }
pub SourceV1 is Json

pub fn Source.unmarked(self) -> List<Text> {
  headings_to_mark(@batches, @marks).filter(heading => mark_of(heading, @marks) is none)
}

pub fn Source.with_rest_as_candidates(self) -> Source {
  Source { ..self, marks: @marks + as_candidates(@unmarked()) }
}

fn as_candidates(headings: [Text]) -> List<Choice> {
  headings.map(heading => Choice { heading: spelling_of(heading), mark: :candidate })
}

pub table Box | label: Str {
  batches     | "Batches"
  corrections | "Corrections"
  expected    | "Expected ballots"
}

pub fn Source.text(self, box: Box) -> Str {
  match box {
    :batches => @batches
    :corrections => @corrections
    :expected => @expected
  }
}

// The marks are for the batches and their corrections.
pub fn Source.sheet(self, box: Box) -> Sheet {
  if box == :expected {
    read_sheet(@expected, knows_left: true)
  } else {
    read_sheet(@text(box), marks: @marks)
  }
}
