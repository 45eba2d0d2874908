import test_tabs { css }
import ../browsing { open_with }
import ../fixture { village }
import ../paste/source { Source }

with test_tabs

fn verdict_for(source: Source) -> List<Text> { open_with(source).texts(css("h1, .detail")) }

test "the headline says when the lead passed beyond reach, beside the latest totals" {
  tab = open_with(village)
  expect tab.texts(css(".contest, h1, .detail")) == [
    "Village reeve",
    "Ash passed beyond reach at 03:00",
    "The lead was then 270 votes, with 250 ballots left to count. "
      + "It has exceeded the outstanding ballots ever since, up to 04:00. "
      + "This covers only the 2 districts in the tables.",
  ]

  expect tab.texts(css(".totals div")) == ["Ash 520 59.4%", "Birch 300 34.3%", "Cedar 55 6.3%"]
}

test "a call counts each district that any table names, and counts it once" {
  // East is where S1 was refiled, and West has no batch.
  expect verdict_for(Source {
    batches: "Time,Batch,Ward,A,B\n21:00,N1,North,50,0\n22:00,S1,South,5,5",
    corrections: "Time,Batch,Ward,A,B\n23:00,S1,East,5,5",
    expected: "Ward,Expected,Time\nNORTH,50\nSouth,10\nSouth,0,23:00\nEast,10\nWest,3",
  })[1].ends_with(" This covers only the 4 districts in the tables.")
}

test "a lead that only equals the outstanding ballots can still be caught" {
  expect verdict_for(Source { ..village, expected: "District,Expected\nNorth,450\nSouth,670" }) == [
    "Ash leads by 220, and can still be caught",
    "That's as of 04:00, with 220 ballots left to count.",
  ]
}

test "the headline names the districts that stop a call" {
  expect verdict_for(Source { ..village, expected: "District,Expected\nSouth,499\nEast,?" }) == [
    "Ash leads by 220, but it can't be called",
    "As of 04:00, nobody knows how many ballots are left. "
      + "There's no estimate for North and East. South counted more than expected.",
  ]
}

test "a count with no votes is tied" {
  tab = open_with(Source {
    batches: "Time,Batch,Ward,A,B\n22:00,1,N,0,0",
    expected: "Ward,Expected\nN,0",
  })

  expect tab.texts(css(".contest, h1, .totals div"))
    == ["Untitled count", "First place is tied", "A 0 –", "B 0 –"]
}
