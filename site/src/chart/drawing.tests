import test_tabs { BrowserTab, css }
import ../browsing { across, extent, open_with }
import ../fixture { village }
import ../paste/source { Source }

with test_tabs

// Reads the line's corners off the screen as someone would, against the lines of the scale.
fn margins_drawn(tab: BrowserTab) -> List<Int> {
  box = tab.bounding_box(css(".plot"))
  even = tab.bounding_box(css(".level.even")).y
  top = tab.bounding_boxes(css(".level")).last() else panic("the scale has no lines")
  label = tab.texts(css(".level")).last()?.to_int() else panic("the top line has no number")
  path = tab.attribute(css(".above .line"), "d") else ""
  path.words().list().map(point => {
    y = point.cut(',').1?.to_float() else panic("a point has two numbers")
    votes = F64(label) * (even - box.y - box.height * y / 100.0) / (even - top.y)
    (votes / 10.0).round().to_int_clamped(-99, 99) * 10
  })
}

test "by the clock, the line steps through each margin, and the marks are at three o'clock" {
  tab = open_with(village)
  expect margins_drawn(tab) == [0, 0, 60, 60, -80, -80, -10, -10, 270, 270, 220]
  expect tab.texts(css(".axis span"))
    == ["21:00", "22:00", "23:00", "00:00", "01:00", "02:00", "03:00", "04:00"]

  // The axis runs for 448 minutes from 20:45, and 03:00 is 375 minutes along it.
  expect tab.texts(css(".call")) == ["Beyond reach 03:00"]
  expect across(tab, ".call") == 84 and across(tab, ".correction") == 84
  expect across(tab, ".axis span:nth-of-type(7)") == 84
  expect tab.count(css(".band.beyond.candidate-1")) == 1 and tab.is_visible("Birch leads")
}

test "by ballots, the marks are at the 750 that had been counted, out of 927" {
  tab = open_with(village)
  tab.click("Ballots counted")
  expect margins_drawn(tab) == [0, 60, -80, -10, 270, 220]
  expect across(tab, ".call") == 81 and across(tab, ".correction") == 81
  expect tab.texts(css(".bar-label")) == ["N1 +60", "S1 +140", "N2 +80", "S2 +10", "S3 +50"]
  expect tab.texts(css(".bar-label .candidate-2")) == ["+140", "+10", "+50"]
}

test "any two candidates can be compared, and the call is still about the leader" {
  tab = open_with(village)
  tab.click("Ballots counted")
  tab.type("Candidate above", "Cedar")
  tab.type("Candidate below", "Cedar")
  expect tab.texts(css(".side")) == ["↑ Birch ahead", "↓ Cedar ahead"]
  expect tab.texts(css(".bar-label b")) == ["+45", "+180", "+40", "+40", "+80"]
  expect tab.texts(css(".call")) == ["Beyond reach 03:00"]

  tab.click("Open")
  tab.click("Saltmarsh ferry bond")
  expect tab.texts(css(".side")) == ["↑ Yes ahead", "↓ No ahead"]
}

test "nothing is drawn as beyond reach while the outstanding ballots are unknown" {
  tab = open_with(Source { ..village, expected: "" })
  expect tab.count(css(".call, .band.beyond, .band.within")) == 0
  expect tab.count(css(".band.unknown")) == 4 and tab.count(css("path.zone:not([d=''])")) == 0
}

test "a band that's wide enough says what's known of its leader" {
  (expected, label) = each(
    ("unknown", "B leads, outstanding ballots unknown"),
    ("10", "B leads"),
    ("9", "B is beyond reach"),
  )

  tab = open_with(Source {
    batches: "Time,Batch,Ward,A,B\n20:00,1,N,0,5\n04:00,2,N,0,0",
    expected: "Ward,Expected\nN,{expected}",
  })

  expect tab.texts(css(".band > span")) == [label]
}

// The bars of one path, each as the height of its tip. The lane's middle is at 50.
fn bar_tips(tab: BrowserTab, selector: Str) -> List<Text> {
  path = tab.attribute(css(selector), "d") else ""
  path.split('M').list()[1..].map(bar => "{(bar.cut('V').1 else "").cut('H').0}")
}

test "each bar has the color of whom it helped, and the correction's is the tallest" {
  tab = open_with(village)

  // A bar is 46 high for the correction's 280 votes, so 60, 80, 140, 10 and 50 are in proportion.
  expect bar_tips(tab, ".bars.candidate-1") == ["40.14", "36.86", "4.00"]
  expect bar_tips(tab, ".bars.candidate-2") == ["73.00", "51.64", "58.21"]
  expect bar_tips(tab, ".corrected") == ["4.00"]
}

test "the line takes the color of whoever is ahead, and is in the upper zone once it's called" {
  tab = open_with(village)
  expect tab.count(css(".above.candidate-1, .below.candidate-2")) == 2

  // The scale runs from -136 to 326, so even is 70.56% down, and 250 outstanding is 16.45% down.
  even = tab.attribute(css("#above-even rect"), "height")?.to_float() else 0.0
  expect even.to_fixed(2) == "70.56"
  expect (tab.attribute(css("path.zone:nth-of-type(1)"), "d") else "").contains("83.70,16.45")
  expect (tab.attribute(css("path.zone:nth-of-type(2)"), "d") else "").contains("83.70,124.68")
  expect (tab.attribute(css(".above .line"), "d") else "").contains("83.70,12.12")
}

test "the bands cover their own hours, and the correction's mark sits on the line" {
  tab = open_with(village)
  expect extent(tab, ".band.candidate-2") == [17, 84] and extent(tab, ".band.beyond") == [84, 100]
  (box, mark) = (tab.bounding_box(css(".plot")), tab.bounding_box(css(".correction")))
  expect (100.0 * (mark.y + mark.height / 2.0 - box.y) / box.height).to_fixed(0) == "12"
}
