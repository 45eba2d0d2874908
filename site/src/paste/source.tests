fn candidates(names: [Text]) -> List<Choice> {
  names.map(heading => Choice { heading, mark: :candidate })
}

test "a count that was saved before there were marks has its candidates marked" {
  // The second has a line to mend, which mustn't lose the marks.
  row = each("21:00;N1;North;9;6;1", "21:00;\"N1")
  batches = "\nTime;Batch;Ward;Ann  Ash;Birch;Blank\n{row}"
  saved = json.fill(`{"title":"T","batches":?,"corrections":"C","expected":"E"}`, batches)
  expect json.decode_saved<Source>(saved) == Source {
    title: "T",
    batches,
    corrections: "C",
    expected: "E",
    marks: candidates(["ann ash", "birch"]),
  }
}

test "a count that's saved now reads back with no more marks than it had" (source: Source) {
  unmarked = Source { ..source, batches: "Time,Batch,Ward,Registered\n{source.batches}" }
  expect json.decode_saved<Source>(json.encode(unmarked)) == unmarked
}

test "marking the rest as candidates leaves the other marks, and the known headings, alone" {
  marks: List<Choice> = [Choice { heading: "registered", mark: :left_out }]
  source = Source { batches: "Time,Ash,REGISTERED,Blank,Birch", marks }
  expect source.unmarked() == ["Ash", "Birch"]
  expect source.with_rest_as_candidates().marks == marks + candidates(["ash", "birch"])
}

test "a candidate named Left is still one in a count that was saved before there were marks" {
  saved = `{"batches":"Time,Batch,Ward,Left,Right"}`
  expect json.decode_saved<Source>(saved).marks == candidates(["left", "right"])
}

test "so is one whose name is a known heading with other spaces" {
  saved = `{"batches":"Time,Batch,Ward,Ash,Under Votes,Total  votes"}`
  expect json.decode_saved<Source>(saved).sheet(:batches).headings(:candidate)
    == ["Ash", "Under Votes"]
}
