test "Left is known only among the expected ballots, where no mark applies" {
  marks: List<Choice> = [choice_for("Left", :candidate), choice_for("Cast", :total)]
  expect Box.all.map(box => role_of("LEFT", box, [])) == [:unmarked, :unmarked, :left]
  expect Box.all.map(box => role_of("LEFT", box, marks)) == [:candidate, :candidate, :left]
  expect Box.all.map(box => role_of("Cast", box, marks)) == [:total, :total, :unmarked]
}

test "a known heading has its saved mark only in a spelling that the page once asked about" {
  marks: List<Choice> = [choice_for("Under  Votes", :left_out)]
  expect marks == [Choice { heading: "under votes", mark: :left_out }]
  expect role_of("Under Votes", :batches, []) == :blank
  expect role_of("Under Votes", :batches, marks) == :left_out
  expect role_of("Undervotes", :batches, marks) == :blank
  expect headings_to_mark("Time,Ash,Under Votes", []) == ["Ash"]
  expect headings_to_mark("Time,Ash,Under Votes", marks) == ["Ash", "Under Votes"]
  expect headings_to_mark("Time,Ash,Undervotes", marks) == ["Ash"]
}
