import test_tabs { BrowserTab, css, open_tab }
import ../browsing { cursor_times, explanation_on, findings, mark_rest, open_with, paste_over }
import ../fixture { village }

with test_tabs

const called = "Ash passed beyond reach at 03:00"

fn paste_village(tab: BrowserTab) {
  tab.click("Paste a count")
  tab.type("Contest", village.title)
  for box in Box.all { tab.paste(box.label, village.text(box).replace(",", "\t")) }
  tab.click(mark_rest)
}

test "a count that's pasted from a spreadsheet is charted, and is still there after a reload" {
  tab = open_tab("/")
  paste_village(tab)
  expect findings(tab) == [
    "5 batches and 1 correction, from 21:00 to 04:00 the next day. The tables name 2 districts. Candidates: Ash, Birch, Cedar.",
  ]

  tab.click("Chart this count")
  expect tab.texts(css(".contest, h1")) == ["Village reeve", called]
  tab.reload()
  expect tab.texts(css(".contest, h1")) == ["Village reeve", called]
}

test "a mistake is listed by its line, and stops the count from being charted" {
  tab = open_with(village)
  tab.click("Edit my count")
  paste_over(tab, "Batches", village.batches + "\n04:00,S3,South,Mail,40,90,10,10")
  expect findings(tab) == [
    "Line 7: There's already a batch S3. If this replaces it, it's a correction.",
    "Mend 1 line to chart this count.",
  ]

  expect tab.is_disabled("Chart this count")
  tab.click("Close")
  expect tab.texts(css("h1")) == [called]
}

test "the editor lists the first four lines to mend, and counts the rest" {
  tab = open_tab("/")
  tab.click("Paste a count")
  tab.paste(
    "Batches",
    """
      Time, Batch, District, Ash, Birch
      21:00, , North, 1, 1
      21:05, 2, , 1, 1
      21:10, 3, North, 1, 1, 1
      21:15, 4, North, x, 1
      21:20, 5, North, 1, x
      21:25, 6, North, x, x
      """,
  )
  tab.paste("Expected ballots", "District, Expected\nNorth, 1000")
  tab.click(mark_rest)
  expect findings(tab) == [
    "Line 2: This batch has no name.",
    "Line 3: This row has no district.",
    "Line 4: This row has a cell too many. Is there a comma in a number or a note?",
    "Line 5: “x” under Ash isn't a number of ballots.",
    "And 2 more.",
    "Mend 6 lines to chart this count.",
  ]
}

test "a misspelled district is pointed out" {
  tab = open_with(village)
  tab.click("Edit my count")
  paste_over(tab, "Expected ballots", "District,Expected\nNorth,450\nSuoth,550")
  expect findings(tab)[1..] == [
    "There's no estimate for South, so the result can't be called.",
    "There's no batch from Suoth.",
  ]
}

test "an estimate from the morning, which is read as the next day's, is pointed out" {
  tab = open_with(village)
  tab.click("Edit my count")
  expected = "District,Expected,Time\nNorth,450,11:00\nNorth,5000,21:30\nSouth,550"
  paste_over(tab, "Expected ballots", expected)
  expect findings(tab)[1..] == [
    "The daytime estimate for North is read as the day after the election. Give no time to one from before the count.",
  ]
}

test "an afternoon time is a line to mend, and with dates the count is charted in order" {
  tab = open_tab("/")
  tab.click("Paste a count")
  batches = "Time, Batch, District, Ash, Birch\n16:30, N1, North, 10, 60\n18:00, S1, South, 90, 10"
  tab.paste("Batches", batches)
  tab.paste("Expected ballots", "District, Expected\nNorth, 70\nSouth, 100")
  tab.click(mark_rest)
  expect findings(tab)[0].starts_with("Line 2: “16:30”") and tab.is_disabled("Chart this count")

  paste_over(tab, "Batches", batches.replace("\n", "\n2026-11-03 "))
  tab.click("Chart this count")
  expect tab.texts(css("h1")) == ["Ash passed beyond reach at 18:00"]
  expect tab.texts(css(".detail"))[0]
    .starts_with("The lead was then 30 votes, with no ballots left")
  expect explanation_on(tab).starts_with("At 16:30 Birch was 50 ahead of Ash.")
}

test "a count of several days says how many in the editor, and gives its date under the headline" {
  tab = open_with(Source {
    batches: """
      Time, Batch, District, Ash, Birch
      2026-11-03 21:00, 1, North, 300, 100
      2026-11-05 10:00, 2, North, 50, 150
      """,
    expected: "District, Expected\nNorth, 1000",
  })

  expect tab.texts(css(".detail")) == ["That's as of 5 Nov 10:00, with 400 ballots left to count."]
  tab.click("Edit my count")
  expect findings(tab)[0]
    .starts_with("2 batches and 0 corrections, from 21:00 to 10:00, 2 days later.")
}

test "evening times that lack their pm, and are read as the next morning's, are pointed out" {
  tab = open_tab("/")
  tab.click("Paste a count")
  tab.paste("Batches", "Time,Batch,Ward,Ash,Birch\n9:05,1,North,10,60\n3:00,2,North,200,10")
  tab.paste("Expected ballots", "Ward,Expected\nNorth,280")
  tab.click(mark_rest)
  expect findings(tab)[1..] == [
    "Every report is read as the day after the election. Write an evening time as 21:05 or 9:05 pm.",
  ]
}

test "a half-filled editor keeps its text when it's closed, until that's discarded" {
  tab = open_tab("/")
  tab.click("Paste a count")
  expect findings(tab).is_empty() and tab.is_disabled("Chart this count")
  tab.type("Batches", "Time,Batch")
  tab.press_in("Contest", "escape")
  expect tab.count(css("dialog")) == 0
  tab.click("Paste a count")
  tab.click("Fill with an example")
  tab.click("Cancel")
  expect tab.value("Batches") == "Time,Batch"
  tab.click("Discard changes")
  tab.click("Discard")
  expect tab.value("Batches") == ""
}

test "Escape and then Tab leaves a table, and the editor stays open" {
  tab = open_with(village)
  tab.click("Edit my count")
  tab.press_in("Batches", "escape")
  expect tab.count(css("dialog")) == 1
  tab.press("tab")
  expect tab.is_focused("Ash") and tab.value("Batches") == village.batches
}

test "the keys alone reach each of the editor's controls, in either direction" {
  key = each("tab", "shift+tab")
  tab = open_with(village)
  tab.click("Edit my count")
  tables = Box.all.map(box => box.label)
  var unreached = tables
    + ["Ash", "Cedar", "Fill with an example", "Delete my count", "Close", "Chart this count"]
  for _ in 0..19 {
    if tables.any(label => tab.is_focused(label)) { tab.press("escape") }
    tab.press(key)
    expect tab.count(css("dialog")) == 1
    unreached.retain(label => not tab.is_focused(label))
  }

  expect unreached == []
}

test "an edited count starts afresh, even with fewer candidates and districts" {
  tab = open_with(village)
  tab.type("Candidate below", "Cedar")
  tab.press_in("Cursor B", "End")
  tab.click("Zoom in")
  tab.click("Edit my count")
  paste_over(tab, "Batches", "Time,Batch,Ward,Yes,No\n2026-11-03 19:10,1,Town,2,5")
  tab.type("Corrections", "")
  paste_over(tab, "Expected ballots", "Ward,Expected\nTown,9")
  tab.click(mark_rest)
  tab.click("Chart this count")
  expect tab.texts(css("h1, .why h2")) == ["No passed beyond reach at 19:10", "3 votes toward No"]
  expect tab.texts(css(".split-table tbody tr")) == ["All districts +3 +3", "Town +3 +3"]
  expect cursor_times(tab) == ["19:00", "19:10"] and tab.is_disabled("Whole night")
}

test "the example can be charted, still says that it's invented, and can be deleted" {
  tab = open_tab("/")
  tab.click("Paste a count")
  tab.click("Fill with an example")
  tab.click("Chart this count")
  expect tab.texts(css(".contest")) == ["Mayor of Port Ellery (invented)"]
  tab.click("Edit my count")
  tab.click("Delete my count")
  tab.click("Delete")
  tab.reload()
  tab.click("Paste a count")
  expect tab.value("Batches") == ""
}

test "a file fills its table, and one that isn't text is refused" {
  tab = open_tab("/")
  tab.click("Paste a count")
  tab.add_file("night.csv", "text/csv", "\u{feff}{village.batches}".bytes)
  tab.add_file("night.xlsx", "text/csv", [0xff, 0xfe, 0x00])
  tab.type(css(".box.batches input[type=file]"), "night.csv")
  tab.click(mark_rest)
  expect findings(tab)[0].starts_with("5 batches and 0 corrections")
  tab.type(css(".box.batches input[type=file]"), "night.xlsx")
  expect tab.is_visible("That file isn't UTF-8 text. Save it as CSV, or paste its cells.")
}

test "a file replaces a table's text only once that's confirmed" {
  tab = open_tab("/")
  tab.click("Paste a count")
  tab.type("Batches", "Time,Batch")
  tab.add_file("night.csv", "text/csv", village.batches.bytes)
  for (answer, text) in [("Cancel", "Time,Batch"), ("Replace", village.batches[..])] {
    tab.type(css(".box.batches input[type=file]"), "night.csv")
    expect tab.is_visible("Replace the batches?")
    tab.click(answer)
    expect tab.value("Batches") == text
  }
}

test "two tabs edit at once, and the slower is warned before it replaces the other's count" {
  first = open_with(village)
  second = open_tab("/")
  for tab in [first, second] { tab.click("Edit my count") }
  first.type("Contest", "First")
  second.type("Contest", "Second")
  first.click("Chart this count")
  expect findings(second).last()
    == "Your count was changed in another tab. Charting this one will replace it."
  second.click("Chart this count")
  expect first.texts(css(".contest")) == ["Second"]
}

test "a count is still charted if the browser has no room to keep it" {
  tab = open_tab("/")
  tab.set_storage_full(true)
  paste_village(tab)
  tab.click("Chart this count")
  expect tab.texts(css("h1")) == [called]
}

test "a reload asks first if it would lose a count that's half typed" {
  tab = open_tab("/")
  tab.click("Paste a count")
  tab.type("Batches", "Time,Batch")
  tab.click("Close")
  tab.reload()
  expect tab.browser_messages() == ["Leave site?"]
}

test "the browser asks before leaving exactly when what was typed doesn't come back" {
  set_time_limit(120s)

  (is_edited, ending, is_full) =
    (each(false, true), each("Close", "Chart this count"), each(false, true))
  tab = open_with(village)
  tab.set_storage_full(is_full)
  tab.click("Edit my count")
  if is_edited { tab.type("Contest", "Recount") }
  typed = tab.value("Contest")
  tab.click(ending)
  tab.reload()
  tab.click("Edit my count")
  expect tab.browser_messages().is_empty() == (tab.value("Contest") == typed)
}

test "a column of registered voters isn't charted as a candidate" {
  tab = open_tab("/")
  tab.click("Paste a count")
  tab.paste("Batches", "Time,Batch,District,Registered,Ash,Birch\n21:00,N1,North,400,120,60")
  expect tab.is_disabled("Chart this count")
}
