test "a table reads the same with tabs, commas or semicolons" {
  gap = each("\t", ",", "; ")
  sheet = read_sheet("\nWard{gap}Ash{gap}Spoiled\r\n\r\n Old Town{gap}7{gap}1{gap}\r\n")
  expect sheet.columns.map(column => column.role) == [:district, :unmarked, :blank]
  expect sheet.header.line == 2
    and sheet.rows
      == [Row { line: 4, text: " Old Town{gap}7{gap}1{gap}", cells: ["Old Town", "7", "1", ""] }]

  expect sheet.cell(sheet.rows[0], :district) == "Old Town"
    and sheet.cell(sheet.rows[0], :note) == ""
  expect sheet.number(sheet.rows[0], "ASH") == 7
}

expect read_sheet(" \n") == Sheet {}
expect read_sheet("Batch,Ash\nB1,1\nBatch,Ash\nB2,2").rows.map(row => row.line) == [2, 4]

expect read_sheet("Ash,ash") fails Mistake {
  line: 1,
  message: "“Ash” and “ash” are the same column.",
}

expect read_sheet("Ann Lee,AnnLee") fails Mistake { line: 1, .. }
expect read_sheet("Ward,District") fails Mistake { line: 1, .. }
expect read_sheet("Batch,,Ash") fails Mistake { line: 1, message: "Column 2 has no heading." }
expect read_sheet("Batch,Ash\n\"B1,1") fails Mistake { line: 2, .. }

test "lines may end in any way, and quotes keep a comma in its cell" {
  end = each("\n", "\r\n", "\r")
  sheet = read_sheet("Ash,Note{end}\"1,200\",\"late, \"\"wet\"\"\"{end},,{end}7,5\" tray")
  expect sheet.rows.map(row => row.line) == [2, 4]
  expect sheet.rows.flat_map(row => row.cells) == ["1,200", "late, \"wet\"", "7", "5\" tray"]
}

test "a cell may be quoted after a spaced separator, and an empty cell before it is kept" {
  gap = each(", ", "; ", "\t")
  sheet = read_sheet("Ash{gap}Type{gap}Note\n\"1,200\"{gap}{gap}\"late, wet\" ")
  expect sheet.rows[0].cells == ["1,200", "", "late, wet"]
}

test "what the cells hold can't change the separator that the headings have" {
  sheet = read_sheet("\u{a0}\nWard, Scanner\nNorth, \"a, b; c\"\nSouth, \"a, b; c\"")
  expect sheet.rows.flat_map(row => row.cells) == ["North", "a, b; c", "South", "a, b; c"]
}
