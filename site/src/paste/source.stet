// A count as it was pasted. This is what's saved, so that it can always be edited again.
import json { Json }

pub data Source {
  title: Text = "",
  batches: Text = "",
  corrections: Text = "",
  expected: Text = "",
}

pub Source is Json

pub table Box | label: Str {
  batches     | "Batches"
  corrections | "Corrections"
  expected    | "Expected ballots"
}

pub fn Source.text(self, box: Box) -> Str {
  match box {
    :batches => @batches
    :corrections => @corrections
    :expected => @expected
  }
}
