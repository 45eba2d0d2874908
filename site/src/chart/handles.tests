import test_tabs { BrowserTab, css, open_tab }
import ../browsing { across, cursor_times, extent, open_with, point, set_cursors }
import ../fixture { village }
import ../paste/source { Source }

with test_tabs

// By the clock, 21:00 is 3% of the way across, 22:00 is 17%, 23:00 30%, 03:00 84% and 04:00 97%.
fn drag_across(tab: BrowserTab, from: F64, to: F64) {
  point(tab, from)
  tab.pointer_down()
  point(tab, to)
  tab.pointer_up()
}

test "a drag marks out a stretch, and the cursors snap to reports" {
  tab = open_with(village)
  drag_across(tab, 70.0, 5.0)
  expect cursor_times(tab) == ["21:00", "03:00"]
  expect across(tab, ".cursor.first") == 3 and across(tab, ".cursor.second") == 84
  expect extent(tab, ".stretch") == [3, 84]
  tab.click("Ballots counted")
  expect cursor_times(tab) == ["21:00", "03:00"] and across(tab, ".cursor.first") == 22
}

test "a cursor that's dragged past the other changes places with it, and can't leave the night" {
  tab = open_with(village)
  drag_across(tab, 5.0, 32.0)
  tab.hover("Cursor A")
  tab.pointer_down()
  point(tab, 101.0)
  tab.pointer_up()
  point(tab, 50.0)
  expect cursor_times(tab) == ["23:00", "04:00"]
}

test "a click moves the nearer cursor, and a click on a bar surrounds it" {
  tab = open_with(village)
  drag_across(tab, 5.0, 95.0)
  drag_across(tab, 80.0, 80.0)
  expect cursor_times(tab) == ["21:00", "03:00"]
  tab.point_at(css(".batches"), tab.bounding_box(css(".batches")).width * 0.29, 20.0)
  tab.pointer_down()
  tab.pointer_up()
  expect cursor_times(tab) == ["22:00", "23:00"]
}

test "the keys step a cursor from report to report, and keep it in view" {
  tab = open_with(village)
  tab.press_in("Cursor A", "Home")
  tab.press_in("Cursor B", "End")
  for _ in 0..2 { tab.click("Zoom in") }
  for _ in 0..2 { tab.press_in("Cursor B", "left") }
  expect cursor_times(tab) == ["20:45", "23:00"] and across(tab, ".cursor.second") == 50
  tab.press_in("Cursor A", "End")
  expect cursor_times(tab) == ["04:00", "04:00"]
}

test "Page Down and Page Up step ten reports, and A takes B along" {
  rows = List.filled_by(12, i => "21:{(5 * i).zero_pad(2)}, {i + 1}, North, 10, 5")
  tab = open_with(Source {
    batches: "Time, Batch, District, Ash, Birch\n{rows.join("\n")}",
    expected: "District, Expected\nNorth, 1000",
  })

  expect cursor_times(tab) == ["20:45", "21:55"]
  tab.press_in("Cursor B", "PageDown")
  expect cursor_times(tab) == ["20:45", "21:05"]
  tab.press_in("Cursor A", "PageUp")
  expect cursor_times(tab) == ["21:45", "21:45"]
}

test "from between two reports, a key steps to the one on that side" {
  tab = open_with(village)
  set_cursors(tab, "22:30", "01:00")
  tab.press_in("Cursor A", "left")
  tab.press_in("Cursor B", "right")
  expect cursor_times(tab) == ["22:00", "03:00"]
}

test "by ballots, a cursor between two reports stays at what had been counted" {
  tab = open_with(village)
  tab.click("Ballots counted")
  set_cursors(tab, "22:59:59", "23:00")

  // Those are 450 and 750 ballots, out of 927.
  expect extent(tab, ".stretch") == [49, 81]
}

test "a touch that the browser cancels puts the cursor back" {
  tab = open_with(village)
  before = cursor_times(tab)
  tab.finger_down("Cursor A", 8.0, 8.0)
  tab.finger_move(css("#frame"), tab.bounding_box(css("#frame")).width * 0.3, 10.0)
  expect cursor_times(tab)[0] == "23:00"
  tab.cancel_touch()
  expect cursor_times(tab) == before
}

test "hovering tells of the nearest report" {
  tab = open_with(village)
  point(tab, 78.0)
  expect tab.texts(css(".readout > *")) == [
    "03:00 · Correction to S1",
    "South · Day · 250 ballots",
    "Effect: Ash +280",
    "Margin by then: Ash +270",
    "Outstanding: 250",
  ]

  tab.hover(css("h1"))
  expect tab.count(css(".readout")) == 0
}

fn are_inside_the_card(tab: BrowserTab) -> Bool {
  card = tab.bounding_box(css(".chart"))
  tab.bounding_boxes(css(".axis span, .flag"))
    .all(box => card.x < box.x and box.x + box.width < card.x + card.width)
}

test "the axis's labels and the cursors' tabs stay inside the card" {
  tab = open_tab("/")
  tab.resize(each(1400, 390), 900)
  tab.click("Ballots counted")
  expect tab.texts(css(".axis span")).last() == "80,000" and are_inside_the_card(tab)
  for _ in 0..3 { tab.click("Zoom in") }
  expect tab.count(css(".second.away")) == 1 and are_inside_the_card(tab)
}

test "a cursor can be grabbed where it passes behind a label" {
  tab = open_with(village)
  set_cursors(tab, "21:00", "04:00")
  (line, label) = (tab.bounding_box(css(".cursor.first")), tab.bounding_box(css(".side.bottom")))
  expect line.overlaps(label)
  tab.point_at(css(".cursor.first"), line.width / 2.0, label.y + label.height / 2.0 - line.y)
  tab.pointer_down()
  point(tab, 30.0)
  tab.pointer_up()
  expect cursor_times(tab) == ["23:00", "04:00"]
}
