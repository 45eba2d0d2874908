// Reads a row of expected ballots.
part of reader

const words_for_unknown: List<Text> = ["", "?", "unknown"]

fn Reader.read_estimate(edit self, sheet: Sheet, row: Row) {
  claim if succeeds { @has_added(old self, sheet, row, :expected) }

  district = @read_district(sheet, row)
  since = if sheet.cell(row, :time).is_empty() { from_the_start } else { @read_time(sheet, row) }
  is_left = not sheet.cell(row, :left).is_empty()
  total = if sheet.has(:expected) { Role.expected } else { :total }
  if is_left and not sheet.cell(row, total).is_empty() {
    fail row.mistake("Give the ballots expected or the ballots left, but not both.")
  }

  if is_left and since == from_the_start { fail row.mistake("Ballots left need a time.") }
  ballots = read_figure(sheet, row, if is_left { :left } else { total })
  name = sheet.cell(row, :kind)
  kind = if name.is_empty() { none } else { some(@kinds.find_or_add(name)) }
  edit estimates = @estimates.get_or_insert(district, [])
  if estimates.any(it => it.since == since and it.kind == kind) {
    fail row.mistake("{sheet.cell(row, :district)} is listed twice. Give a revision its own time.")
  }

  if estimates.any(it => it.since == since and it.overlaps(kind)) {
    fail row.mistake(
      "{sheet.cell(row, :district)} is listed both as a whole and by type. Give the later row its own time."
    )
  }

  estimates.push(Estimate { since, ballots, is_left, kind })
}

fn read_figure(sheet: Sheet, row: Row, role: Role) -> Ballots? {
  word = sheet.cell(row, role).lower_ascii()
  if words_for_unknown.has(word) { return none }
  if role == :left and word == "finished" { return 0 }
  sheet.number(row, sheet.headings(role)[0])
}
