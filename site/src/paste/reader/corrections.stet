// Reads a correction, which has to match one batch, and may refile it.
part of reader

fn Reader.read_correction(edit self, sheet: Sheet, row: Row) {
  claim if succeeds { @has_added(old self, sheet, row, :corrections) }

  name = sheet.cell(row, :batch)
  batch = @batch_to_correct(sheet, row)
  before = copy @latest[batch]
  time = @read_time(sheet, row)
  if time < before.time {
    fail row.mistake("Batch {name} wasn't reported until {clock.time_of_day(before.time)}.")
  }

  if @corrected.has((batch, time)) { fail row.mistake("Batch {name} is corrected twice at once.") }
  @corrected.add((batch, time))

  keeps_district = sheet.cell(row, :district).is_empty()
  district = if keeps_district { before.district } else { @read_district(sheet, row) }
  if district != before.district { @check_refiling(sheet, row, before) }
  kind = sheet.cell(row, :kind)
  @add_report(
    sheet,
    row,
    batch,
    district,
    if kind == "" { before.kind } else { @kinds.find_or_add(kind) },
  )
}

// Where a name is shared, the row's district picks the batch. Otherwise it's free to refile it.
fn Reader.batch_to_correct(self, sheet: Sheet, row: Row) -> Size {
  claim if succeeds {
    @register.batches.get(result) is some(batch)
      and key_of(batch.name) == key_of(sheet.cell(row, :batch))
      and if batch.is_shared {
        not sheet.cell(row, :district).is_empty()
          and @districts.find(sheet.cell(row, :district)) == batch.district
      }
  }

  (name, place) = (sheet.cell(row, :batch), sheet.cell(row, :district))
  first = @register.first_named(name) else fail row.mistake("There's no batch “{name}” to correct.")
  if not @register.batches[first].is_shared { return first }
  if place.is_empty() {
    fail row.mistake("More than one district has a batch {name}. Say which under District.")
  }

  if @districts.find(place) is some(district) and @register.find(name, district) is some(batch) {
    return batch
  }

  fail row.mistake(
    "{place} has no batch “{name}” to correct. To refile a batch, give it a name of its own."
  )
}

// Where batches are numbered by district, new votes from another district are more likely to be for
// its own batch of that number, which wasn't pasted.
fn Reader.check_refiling(self, sheet: Sheet, row: Row, before: Report) {
  if not @register.has_shared_name() { return }
  if @candidates.map(name => sheet.number(row, name)) == before.votes { return }

  name = sheet.cell(row, :batch)
  (from, to) = (@districts.spellings[before.district], sheet.cell(row, :district))
  fail row.mistake(
    "This would move batch {name} from {from} to {to} and change its votes. Changing both takes two corrections. "
      + "If {to} has its own batch {name}, add it to the batches."
  )
}
