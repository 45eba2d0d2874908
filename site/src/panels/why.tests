import test_tabs { BrowserTab, css, open_tab }
import ../browsing { open_with, set_cursors }
import ../fixture { village }
import ../paste/source { Source }

with test_tabs

fn account(tab: BrowserTab) -> List<Text> { tab.texts(css(".why h2, .explanation")) }

test "a swing is split by district and ballot type, and put into words" {
  tab = open_with(village)
  set_cursors(tab, "22:00", "4:00 am")
  expect tab.texts(css(".split-table tr")) == [
    "District All Day Mail",
    "All districts +300 +280 +20",
    "South +220 +280 −60",
    "North +80 0 +80",
  ]

  expect account(tab) == [
    "300 votes toward Ash",
    "At 22:00 Birch was 80 ahead of Ash. By 04:00, after 3 batches and 1 correction, Ash was 220 "
      + "ahead of Birch. Ash gained most from Day ballots (+280) and, by district, from South (+220). "
      + "The 03:00 correction to S1 (South, Day) moved 280 votes toward Ash: “Columns swapped”. "
      + "With 100 ballots outstanding, Ash was beyond reach.",
  ]
}

test "a second before the correction, the original still stands" {
  tab = open_with(village)
  set_cursors(tab, "21:00", "02:59:59")
  expect account(tab) == [
    "70 votes toward Birch",
    "At 21:00 Ash was 60 ahead of Birch. By 02:59:59, after 3 batches, Birch was 10 ahead of Ash. "
      + "Birch gained most from Day ballots (+140) and, by district, from South (+150).",
  ]
}

test "a stretch with one report, or none, says so" {
  tab = open_with(village)
  set_cursors(tab, "03:00", "04:00")
  expect account(tab)[1].ends_with("Batch S3 (South, Mail) moved 50 votes toward Birch.")
  set_cursors(tab, "00:00", "01:00")
  expect account(tab)
    == ["No swing", "At 00:00 Birch was 10 ahead of Ash. No batch or correction followed by 01:00."]
  set_cursors(tab, "19:00", "19:00")
  expect account(tab)[1] == "Both cursors are at 20:45, when nothing had been counted."
}

test "two candidates are level only once something has been counted" {
  tab = open_with(Source { batches: "Time,Batch,Ward,A,B\n21:00,1,N,5,5" })
  expect account(tab)[1]
    .starts_with("At 20:45 nothing had been counted. By 21:00, after 1 batch, A and B were level.")
}

test "several corrections are added together, and equal gains are both named" {
  corrections = "Time,Batch,Ash,Birch,Cedar,Blank\n01:00,N1,130,50,15,5\n02:00,S2,50,40,10,0"
  tab = open_with(Source { ..village, corrections })
  set_cursors(tab, "23:00", "02:00")
  expect account(tab)[1].ends_with(
    "from Day and Mail ballots (+20 each) and, by district, from North and South (+20 each). "
      + "Together, the corrections moved 40 votes toward Ash."
  )
}

test "a list of four districts is cut short, under the headline and in the explanation" {
  rows = ["North", "South", "East", "West"].map(district => "21:00, 1, {district}, 10, 5")
  tab = open_with(Source { batches: "Time, Batch, District, Ash, Birch\n{rows.join("\n")}" })
  expect tab.texts(css(".detail"))[0]
    .ends_with("There's no estimate for North, South and 2 others.")
  expect account(tab)[1].ends_with("Ash gained most from North, South and 2 others (+5 each).")
}

test "a time that can't be read leaves the cursor where it was" {
  tab = open_with(village)
  set_cursors(tab, "22:00", "23:00")
  set_cursors(tab, "three", "23:00")
  expect tab.value("Time of cursor A") == "22:00"
  expect tab.is_visible("Write a time such as 03:00 or 9:30 pm.")
}

test "a count of several days names them" {
  batches = "Time,Batch,Ward,A,B\n2026-11-03 22:00,1,N,5,0\n2026-11-05 22:00,2,N,0,9"
  tab = open_with(Source { batches })
  set_cursors(tab, "22:00", "22:00")
  expect account(tab)[1].starts_with("At 3 Nov 22:00 A was 5 ahead of B. By 5 Nov 22:00, after 1")
}

test "a count that was given no dates isn't given any" {
  tab = open_with(Source { batches: "Time,Batch,Ward,A,B\n17:00,1,N,5,0\n11:50,2,N,0,9" })
  expect account(tab)[1].starts_with("At 17:00 A was 5 ahead of B. By 11:50, after 1")
}

test "a copied explanation says if its count is invented" {
  tab = open_tab("/")
  tab.click("Copy the explanation")
  expect tab.copied() == "Mayor of Port Ellery (an invented count): {account(tab)[1]}"
}

test "a count with no ballot types is explained by district alone" {
  tab = open_with(Source { batches: "Time,Batch,Ward,A,B\n21:10,1,N,5,0\n21:20,2,S,9,1" })
  expect account(tab)[1].ends_with("A was 13 ahead of B. A gained most from S (+8).")
}

// Ash is called at 21:00, with a lead of 140 and 120 ballots left, and that's withdrawn at 22:00.
const revised = Source {
  batches: "Time,Batch,Ward,Ash,Birch\n20:00,1,North,60,40\n21:00,2,North,150,30\n23:00,3,North,20,60",
  expected: "Ward,Expected,Time\nNorth,400\nNorth,700,22:00",
}

test "a call that was made and withdrawn between the cursors is in the words that are copied" {
  tab = open_with(revised)
  set_cursors(tab, "20:00", "23:00")
  tab.click("Copy the explanation")
  expect account(tab)[1].ends_with(". The call for Ash was withdrawn at 22:00.")
  expect tab.copied() == "Untitled count: {account(tab)[1]}"
}

test "a call that's withdrawn at B is told before how it stands, and one at A isn't told" {
  tab = open_with(revised)
  set_cursors(tab, "21:00", "22:00")
  expect account(tab)[1].ends_with(
    "The call for Ash was withdrawn at 22:00. With 420 ballots outstanding, Ash was no longer beyond reach."
  )

  set_cursors(tab, "22:00", "23:00")
  expect account(tab)[1].ends_with("moved 40 votes toward Birch.")
}

test "several withdrawn calls are counted" {
  tab = open_with(Source {
    ..revised,
    expected: "{revised.expected}\nNorth,300,22:15\nNorth,700,22:30",
  })

  set_cursors(tab, "20:00", "23:00")
  expect account(tab)[1].ends_with(". 2 calls were withdrawn, the last at 22:30.")
}
