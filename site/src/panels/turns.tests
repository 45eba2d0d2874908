import test_tabs { css }
import ../browsing { cursor_times, open_with }
import ../fixture { village }
import ../paste/source { Source }

with test_tabs

test "a count opens on its last change of lead, from where the new leader was furthest behind" {
  tab = open_with(village)
  expect tab.texts(css(".turns button"))
    == ["22:00 Birch takes the lead", "03:00 Ash takes the lead", "03:00 Ash beyond reach"]
  expect cursor_times(tab) == ["22:00", "03:00"]
  expect tab.texts(css(".turns [aria-pressed=true]")) == ["03:00 Ash takes the lead"]
}

test "a turning point moves the cursors, zooms in, and leaves the candidates on their sides" {
  tab = open_with(village)
  tab.click("22:00 Birch takes the lead")
  expect cursor_times(tab) == ["21:00", "22:00"]
  expect tab.texts(css(".why h2")) == ["140 votes toward Birch"]
  expect tab.texts(css(".side")) == ["↑ Ash ahead", "↓ Birch ahead"]
  expect tab.is_enabled("Whole night") and tab.count(css(".cursor.away")) == 0
}

test "a change of lead to a third candidate brings them into the chart" {
  batches = "Time,Batch,Ward,A,B,C\n21:00,1,N,5,0,0\n22:00,2,N,0,0,6\n23:00,3,N,0,9,0"
  tab = open_with(Source { batches })
  expect tab.texts(css(".side")) == ["↑ B ahead", "↓ C ahead"]
  tab.click("22:00 C takes the lead")
  expect tab.texts(css(".side")) == ["↑ A ahead", "↓ C ahead"]
}

test "a raised estimate withdraws the call, and the page says why" {
  tab = open_with(Source {
    ..village,
    expected: "Ward,Expected,Time\nNorth,450\nSouth,550\nSouth,700,03:30",
  })

  expect tab.count(css(".call")) == 0 and tab.count(css(".band.beyond")) == 1
  tab.click("03:30 Ash no longer beyond reach")
  expect tab.texts(css(".explanation")) == [
    "At 03:00 Ash was 270 ahead of Birch. No batch or correction followed by 03:30. "
      + "The ballots expected from South went from 550 to 700. "
      + "The call for Ash was withdrawn at 03:30. "
      + "With 400 ballots outstanding, Ash was no longer beyond reach.",
  ]
}

test "a night with no turning point says so, and the cursors take in all of it" {
  tab = open_with(Source { batches: "Time,Batch,Ward,A,B\n21:10,1,N,5,0" })
  expect tab.is_visible("The lead never changed hands, and was never called.")
  expect cursor_times(tab) == ["21:00", "21:10"]
}

test "a comeback is told from the rival's latest spell in front, and not from an earlier one" {
  rows = "21:00,1,N,0,9\n22:00,2,N,10,0\n23:00,3,N,0,3\n00:00,4,N,1,0\n01:00,5,N,5,0"
  expect cursor_times(open_with(Source { batches: "Time,Batch,Ward,A,B\n{rows}" }))
    == ["23:00", "01:00"]
}
