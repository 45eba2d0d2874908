// Reads a district or a time, which any of the three tables may give.
part of reader

fn Reader.read_district(edit self, sheet: Sheet, row: Row) -> Size {
  name = sheet.cell(row, :district)
  if name.is_empty() { fail row.mistake("This row has no district.") }
  @districts.find_or_add(name)
}

fn Reader.read_time(edit self, sheet: Sheet, row: Row) -> Time {
  claim identical(self, Reader { ..old self, has_dates: @has_dates })
  claim if succeeds { clock.read_stamp(sheet.cell(row, :time))?.time == result }

  cell = sheet.cell(row, :time)
  stamp = clock.read_stamp(cell) else fail row.mistake(complaint_about_time(cell))
  if @has_dates == not stamp.has_date {
    fail row.mistake("Give a date with every time, or with none.")
  }

  @has_dates = stamp.has_date
  stamp.time
}

fn complaint_about_time(cell: Str) -> Text {
  if clock.read_time_of_day(cell) is none {
    return "“{cell}” isn't a time such as 21:05, 9:05 pm or 2026-11-03 21:05."
  }

  "“{cell}” could be on election day or the next. Give every time a date, as in 2026-11-03 {cell}."
}
