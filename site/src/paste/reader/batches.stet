// Reads a row of batches, and the figures that any report has.
part of reader

fn Reader.read_batch(edit self, sheet: Sheet, row: Row) {
  claim if succeeds { @has_added(old self, sheet, row, :batches) }

  name = sheet.cell(row, :batch)
  if name.is_empty() { fail row.mistake("This batch has no name.") }
  kind = sheet.cell(row, :kind)
  district = @read_district(sheet, row)
  batch = @register.add(name, district)
    else fail row.mistake("There's already a batch {name}. If this replaces it, it's a correction.")
  @add_report(
    sheet,
    row,
    batch,
    district,
    @kinds.find_or_add(if kind == "" { "Unstated" } else { kind }),
  )
}

fn Reader.add_report(edit self, sheet: Sheet, row: Row, batch: Size, district: Size, kind: Size) {
  claim if succeeds {
    @keeps(old self)
      and identical(@register, old @register)
      and @reports.size == old @reports.size + 1
      and @reports.last() is some(added)
      and (added.batch, added.district, added.kind) == (batch, district, kind)
      and has_figures_of(added, @candidates, sheet, row)
  }

  time = @read_time(sheet, row)
  votes = @candidates.map(name => sheet.number(row, name))
  ballots = read_total(sheet, row, votes.sum(each => each))
  report = Report { time, batch, district, kind, votes, ballots, note: sheet.cell(row, :note) }
  @latest[batch] = report
  @reports.push(report)
}

fn read_total(sheet: Sheet, row: Row, votes: Int) -> Ballots {
  sum = votes + sheet.headings(:blank).sum(heading => sheet.number(row, heading))
  heading = sheet.headings(:total).first()
    else return Ballots.of(sum) else fail row.mistake("That's too many ballots for one batch.")
  total = sheet.number(row, heading)
  if total < sum or (sheet.has(:blank) and total != sum) {
    fail row.mistake(
      "The row adds up to {sum.with_commas()}, but its total is {total.with_commas()}."
    )
  }

  total
}
