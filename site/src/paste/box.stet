// The three tables that make up a count. The editor has a box for each.
pub table Box | label: Str {
  batches     | "Batches"
  corrections | "Corrections"
  expected    | "Expected ballots"
}
