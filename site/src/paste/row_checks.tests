import ./rows { Mistake }
import ./sheet { read_sheet }

fn check_only_row(text: Str) {
  sheet = read_sheet(text)
  check_row(sheet, sheet.rows[0], :batches)
}

test "a comma in an unquoted number is noticed" {
  expect check_only_row("Ash,Birch\n1,200,900") fails Mistake {
    line: 2,
    message: "This row has a cell too many. Is there a comma in a number or a note?",
  }

  expect check_only_row("Ash,Birch,Note\n1,200,900") fails Mistake {
    line: 2,
    message: "The note “900” is only a number, so this row may have a cell too many. If it hasn't, add a word to the note.",
  }
}

test "a comma at a row's end is a sign of a split number only if the headings lack it" {
  check_only_row("Blank,Total,\n1,200,")
  expect check_only_row("Blank,Total,\n1,200,,") fails Mistake { line: 2, .. }
  expect check_only_row("Blank,Total\n1,200,") fails Mistake { line: 2, .. }
}
