import json
import test_tabs { BrowserTab, css, open_tab }
import ../browsing { findings, mark_rest, open_with, open_with_saved, paste_over }
import ../fixture { village }

with test_tabs

const batches = """
  Time, Batch, District, Registered, Ash, Birch, No Choice
  21:00, N1, North, 400, 120, 60, 5
  22:00, S1, South, 300, 50, 90, 2
  """

// Gives "Ash: candidate" for each question, or "Ash: " if it's waiting.
fn answers(tab: BrowserTab) -> List<Text> {
  tab.texts(css(".questions label span")).map(heading => "{heading}: {tab.value(heading)}")
}

fn result(tab: BrowserTab) -> List<Text> {
  tab.texts(css("h1, .totals dt, .totals dd:not(.share)"))
}

fn closing_figures(tab: BrowserTab) -> List<Text> {
  tab.press_in("Cursor B", "End")
  tab.texts(css(".standings td:nth-child(3)"))
}

fn paste_new(rows: Str, expected: Str) -> BrowserTab {
  tab = open_tab("/")
  tab.click("Paste a count")
  tab.paste("Batches", rows)
  tab.paste("Expected ballots", "District, Expected\n{expected}")
  tab
}

fn mark_and_chart(tab: BrowserTab) {
  tab.type("Registered", "Leave out")
  tab.type("No Choice", "Blank ballots")
  expect findings(tab) == ["Mark each column to chart this count. Waiting: Ash, Birch."]
  expect tab.is_disabled("Chart this count")
  tab.click(mark_rest)
  tab.click("Chart this count")
}

test "a count waits until each unknown heading is marked, and is then charted by its marks" {
  tab = paste_new(batches, "North, 185\nSouth, 150")
  expect answers(tab) == ["Registered: ", "Ash: ", "Birch: ", "No Choice: "]
  expect findings(tab)
    == ["Mark each column to chart this count. Waiting: Registered, Ash, Birch, No Choice."]
  expect tab.is_disabled("Chart this count")

  mark_and_chart(tab)
  for _ in 0..2 {
    expect result(tab) == ["Ash passed beyond reach at 22:00", "Ash", "170", "Birch", "150"]
    expect closing_figures(tab) == ["170", "150", "7", "327", "8", "Ash by 20", "Yes"]
    expect tab.texts(css(".detail"))[0].ends_with("This covers only the 2 districts in the tables.")
    tab.reload()
  }
}

test "marks last through edits and apply to the corrections, and only a new heading is asked about" {
  tab = paste_new(batches, "North, 185\nSouth, 150")
  mark_and_chart(tab)
  tab.reload()
  tab.click("Edit my count")
  tab.paste("Corrections", "Time, Batch, Ash, Birch, No Choice\n03:00, N1, 60, 120, 5")
  tab.click("Chart this count")
  corrected: List<Text> = ["Birch passed beyond reach at 03:00", "Birch", "210", "Ash", "110"]
  expect result(tab) == corrected
  figures = closing_figures(tab)

  tab.click("Edit my count")
  lines = batches.lines()
  paste_over(tab, "Batches", "{lines[0]}, Scanner\n{lines[1]}, left\n{lines[2]}, right")
  expect findings(tab) == ["Mark each column to chart this count. Waiting: Scanner."]
  tab.type("Scanner", "Candidate")
  expect findings(tab) == [
    "Line 2: “left” under Scanner isn't a number of ballots.",
    "Line 3: “right” under Scanner isn't a number of ballots.",
    "Mend 2 lines to chart this count.",
  ]

  tab.type("Scanner", "Leave out")
  tab.click("Chart this count")
  expect result(tab) == corrected and closing_figures(tab) == figures
}

test "a row that ends in a tab has its empty cell, when it's pasted and once it's saved" {
  rows = "Time\tBatch\tDistrict\tAsh\tBirch\tScanner\n21:00\t1\tNorth\t300\t100"
  tab = paste_new(rows, "North, 1000")
  tab.type("Scanner", "Leave out")
  tab.click(mark_rest)
  expect findings(tab)[0].starts_with("Line 2: This row has too few cells.")
  paste_over(tab, "Batches", "{rows}\t")
  tab.click("Chart this count")
  tab.reload()
  expect tab.texts(css("h1")) == ["Ash leads by 200, and can still be caught"]
}

test "a column can be marked as the total, and there still have to be two candidates" {
  rows = "Time, Batch, District, Ash, Birch, Ballots cast\n21:00, N1, North, 120, 60, 185"
  tab = paste_new(rows, "North, 200")
  tab.type("Ballots cast", "Total ballots")
  tab.click(mark_rest)
  tab.click("Chart this count")
  expect tab.texts(css("h1")) == ["Ash passed beyond reach at 21:00"]
  expect closing_figures(tab) == ["120", "60", "5", "185", "15", "Ash by 60", "Yes"]
  expect tab.texts(css(".detail"))[0].ends_with("This covers only the 1 district in the tables.")

  tab.click("Edit my count")
  paste_over(tab, "Batches", rows.replace("185", "179"))
  expect findings(tab)[0] == "Line 2: The row adds up to 180, but its total is 179."
  tab.type("Birch", "Leave out")
  expect findings(tab)[0] == "Line 1: Give at least two candidates a column."
  expect tab.is_disabled("Chart this count")
}

test "a count that was saved before there were marks opens as it did, with no question" {
  tab = open_with_saved(
    json.fill(
      `{"title":"","batches":?,"corrections":"","expected":"District,Expected\nNorth,200"}`,
      "Time,Batch,District,Ash,Birch\n21:00,N1,North,120,60",
    )
  )

  expect result(tab) == ["Ash passed beyond reach at 21:00", "Ash", "120", "Birch", "60"]
  tab.click("Edit my count")
  expect answers(tab) == ["Ash: candidate", "Birch: candidate"]
  expect tab.is_enabled("Chart this count") and not tab.is_visible("Discard changes")

  // Its marks don't stretch to a heading that it didn't have.
  paste_over(tab, "Batches", batches)
  expect answers(tab) == ["Registered: ", "Ash: candidate", "Birch: candidate", "No Choice: "]
}

// This is how a count was saved while spaces still told headings apart.
fn open_older(heading: Str) -> BrowserTab {
  open_with_saved(
    json.fill(
      `{"stet_version":2,"title":"","batches":?,"corrections":?,"expected":"District,Expected\nNorth,200","marks":[{"heading":"ann lee","mark":"candidate"},{"heading":"bo ray","mark":"candidate"},{"heading":?,"mark":"left_out"}]}`,
      "Time,Batch,District,Ann Lee,Bo Ray,{heading}\n21:00,N1,North,60,120,7",
      "Time,Batch,Ann Lee,Bo Ray,{heading}\n22:00,N1,120,60,7",
      heading.lower_ascii(),
    )
  )
}

// The page now knows the last two, as Undervotes and Batch id.
test "a saved count keeps the marks of headings that have spaces, or lack them" {
  heading = each("Scanner no", "Under Votes", "BatchID")
  tab = open_older(heading)
  figures: List<Text> = ["120", "60", "0", "180", "20", "Ann Lee by 60", "Yes"]
  expect closing_figures(tab) == figures
  tab.click("Edit my count")
  expect answers(tab) == ["Ann Lee: candidate", "Bo Ray: candidate", "{heading}: left_out"]
  expect findings(tab).size == 1 and not tab.is_visible("Discard changes")
  tab.type("Contest", "Reeve")
  tab.click("Chart this count")
  tab.reload()
  expect closing_figures(tab) == figures
}

test "a known heading isn't asked about, however it's spaced, and a mark outlasts its spaces" {
  tab = paste_new(
    "Time, BatchID, Ward, Ann Lee, Bo Ray, Under Votes\n21:00, 1, N, 9, 6, 1",
    "N, 20",
  )
  expect answers(tab) == ["Ann Lee: ", "Bo Ray: "]
  tab.click(mark_rest)
  paste_over(tab, "Batches", "Time, Batch, Ward, AnnLee, Bo Ray, Under Votes\n21:00, 1, N, 9, 6, 1")
  tab.click("Chart this count")
  expect closing_figures(tab) == ["9", "6", "1", "16", "4", "AnnLee by 3", "No"]
}

test "a correction needs each of its batch's columns of blanks, however they're spaced" {
  tab = paste_new(
    "Time, Batch, District, Ash, Birch, Under Votes, Over Votes\n21:00, 1, North, 300, 100, 7, 3",
    "North, 1000",
  )

  tab.click(mark_rest)
  tab.paste("Corrections", "Time, Batch, Ash, Birch, Undervotes\n22:00, 1, 100, 300, 7")
  expect findings(tab) == [
    "Line 1: A correction replaces its whole batch, so it needs a Total column, or all of Under Votes, Over Votes.",
    "Mend 1 line to chart this count.",
  ]

  whole = "Time, Batch, Ash, Birch, Undervotes, Overvotes\n22:00, 1, 100, 300, 7, 3"
  paste_over(tab, "Corrections", whole)
  tab.click("Chart this count")
  expect tab.texts(css("h1, .detail")) == [
    "Birch leads by 200, and can still be caught",
    "That's as of 22:00, with 590 ballots left to count.",
  ]
}

test "a changed mark can be discarded, and marks go with the count when it's deleted" {
  tab = open_with(village)
  tab.click("Edit my count")
  tab.type("Cedar", "Leave out")
  tab.click("Discard changes")
  tab.click("Discard")
  expect answers(tab) == ["Ash: candidate", "Birch: candidate", "Cedar: candidate"]
  tab.click("Delete my count")
  tab.click("Delete")
  tab.click("Paste a count")
  tab.paste("Batches", village.batches)
  expect answers(tab) == ["Ash: ", "Birch: ", "Cedar: "]
}

test "a mark that the editor no longer shows doesn't act on the corrections" {
  tab = open_with(village)
  tab.click("Edit my count")
  tab.type("Cedar", "Blank ballots")
  paste_over(tab, "Batches", "Time,Batch,District,Ash,Birch,Blank\n22:00,S1,South,50,190,0")
  expect findings(tab)[0] == "Line 1: The candidates have to be those of the batches: Ash, Birch."
}
