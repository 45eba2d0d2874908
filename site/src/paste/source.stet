// A count as it was pasted. This is what's saved, so that it can always be edited again.
import json { Json }
import ./box { Box }
import ./headings { candidates_in_older_save, choice_for, headings_to_mark }
import ./marks { Choice, mark_of }
import ./sheet { Sheet, read_sheet }

pub data Source {
  title: Text = "",
  batches: Text = "",
  corrections: Text = "",
  expected: Text = "",
  marks: List<Choice> = [],
}

pub Source is Json {
  is_saved = true
  version = 2

  fn upgrade(take old: SourceV1) -> Source {
    Source {
      title: old.title,
      batches: old.batches,
      corrections: old.corrections,
      expected: old.expected,
      marks: as_candidates(candidates_in_older_save(old.batches)),
    }
  }
}

// This was saved before there were marks.
data SourceV1 { title: Text = "", batches: Text = "", corrections: Text = "", expected: Text = "" }
pub SourceV1 is Json

pub fn Source.unmarked(self) -> List<Text> {
  headings_to_mark(@batches, @marks).filter(heading => mark_of(heading, @marks) is none)
}

pub fn Source.with_rest_as_candidates(self) -> Source {
  Source { ..self, marks: @marks + as_candidates(@unmarked()) }
}

fn as_candidates(headings: [Text]) -> List<Choice> {
  headings.map(heading => choice_for(heading, :candidate))
}

pub fn Source.text(self, box: Box) -> Str {
  match box {
    :batches => @batches
    :corrections => @corrections
    :expected => @expected
  }
}

pub fn Source.sheet(self, box: Box) -> Sheet { read_sheet(@text(box), box, @marks) }
