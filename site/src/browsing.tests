// The steps and questions that the page tests share.
import json
import test_tabs { BrowserTab, css, open_blank_tab }
import ./paste/source { Source }

// Any heading that has no mark is saved as a candidate.
pub fn open_with(source: Source) -> BrowserTab {
  open_with_saved(json.encode(source.with_rest_as_candidates()))
}

pub fn open_with_saved(text: Str) -> BrowserTab {
  tab = open_blank_tab()
  tab.visit("/")
  tab.store(:local, "count", text)
  tab
}

pub const mark_rest = "Mark the rest as candidates"

pub fn paste_over(tab: BrowserTab, label: Str, text: Str) {
  tab.type(label, "")
  tab.paste(label, text)
}

pub fn findings(tab: BrowserTab) -> List<Text> { tab.texts(css(".problems li, .findings p")) }

pub fn set_cursors(tab: BrowserTab, from: Str, to: Str) {
  for (label, time) in [("Time of cursor A", from), ("Time of cursor B", to)] {
    tab.type(label, time)
    tab.press("enter")
  }
}

pub fn cursor_times(tab: BrowserTab) -> List<Text> {
  ["Cursor A", "Cursor B"].map(label => tab.attribute(label, "aria-valuetext") else "")
}

pub fn explanation_on(tab: BrowserTab) -> Text { tab.texts(css(".explanation")).join(" ") }

// Moves the pointer to a place on the plot, which is given in percent of the way across.
pub fn point(tab: BrowserTab, percent: F64) {
  width = tab.bounding_box(css("#frame")).width
  tab.point_at(css("#frame"), width * percent / 100.0, 120.0)
}

// How far across the frame an element's middle is, in whole percent.
pub fn across(tab: BrowserTab, selector: Str) -> Int {
  (frame, box) = (tab.bounding_box(css("#frame")), tab.bounding_box(css(selector)))
  (100.0 * (box.x + box.width / 2.0 - frame.x) / frame.width).round().to_int_clamped(-999, 999)
}

// Where an element begins and ends across the frame, in whole percent.
pub fn extent(tab: BrowserTab, selector: Str) -> List<Int> {
  (frame, box) = (tab.bounding_box(css("#frame")), tab.bounding_box(css(selector)))
  [box.x, box.x + box.width].map(
    x => (100.0 * (x - frame.x) / frame.width).round().to_int_clamped(-999, 999)
  )
}
