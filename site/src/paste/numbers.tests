test "thousands may be grouped, but a number is never guessed at" {
  expect read_ballots(each("12400", "12,400", "12 400")) == 12_400
  expect read_ballots(each("", "12.400", "12,40", ",400", "-3", "1e3", "1000000000")) is none
}
