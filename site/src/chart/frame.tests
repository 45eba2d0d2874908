import test_tabs { BrowserTab, css, open_tab }
import ../browsing { across, extent, open_with, point }
import ../fixture { village }

with test_tabs

fn axis(tab: BrowserTab) -> List<Text> { tab.texts(css(".axis span")) }

test "zooming goes down to single batches, and back out to the whole night" {
  tab = open_tab("/")
  whole = axis(tab)
  expect tab.count(css(".bar-label")) == 0 and tab.is_disabled("Zoom out")
  tab.click("Ballots counted")
  for _ in 0..5 { tab.click("Zoom in") }
  expect 3 <= tab.count(css(".bar-label")) <= 6
  while tab.is_enabled("Zoom in") { tab.click("Zoom in") }
  expect 1 <= tab.count(css(".bar-label")) <= 2
  tab.click("Clock time")
  expect axis(tab).all(label => label.starts_with("00:"))
  tab.click("Whole night")
  expect axis(tab) == whole
}

test "a drag moves the night along, and stops when it's let go" {
  tab = open_with(village)
  tab.click("Zoom in")
  expect tab.count(css(".call")) == 0 and extent(tab, "#overview .window") == [25, 75]
  point(tab, 60.0)
  tab.pointer_down()
  point(tab, 30.0)
  tab.pointer_up()
  point(tab, 10.0)

  // Doubling put 83.7% at 117.4%, and the drag took 30 off that.
  expect across(tab, ".call") == 87
}

test "the wheel and the keys zoom, and the overview moves the window" {
  tab = open_with(village)
  tab.scroll_by(css("#frame"), 0.0, -300.0)
  expect tab.is_enabled("Whole night")
  tab.press_in(css("#frame"), "0")
  expect tab.is_disabled("Whole night")
  tab.click("Zoom in")
  tab.point_at(css("#overview"), 2.0, 10.0)
  tab.pointer_down()
  tab.pointer_up()
  expect axis(tab).first() == "21:00" and axis(tab).last() == "00:00"
}

test "two fingers pinch, and a canceled touch leaves nothing held" {
  tab = open_with(village)
  tab.finger_down(css("#frame"), 200.0, 100.0)
  tab.finger_down(css("#frame"), 300.0, 100.0, finger: 2)
  tab.finger_move(css("#frame"), 400.0, 100.0, finger: 2)
  tab.cancel_touch()
  pinched = axis(tab)
  point(tab, 90.0)
  expect tab.is_enabled("Whole night") and axis(tab) == pinched
}

test "another count opens on its whole night" {
  tab = open_with(village)
  tab.click("Zoom in")
  tab.click("Open")
  tab.click("Mayor of Port Ellery")
  expect tab.is_disabled("Whole night")
}
