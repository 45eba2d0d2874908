import test_tabs { css, open_tab }
import ../browsing { cursor_times, open_with, set_cursors }
import ../fixture { village }
import ../paste/source { Source }

with test_tabs

test "the list has the reports between the cursors, and what a correction replaced" {
  tab = open_with(village)
  expect tab.texts(css(".reports tbody tr")) == [
    "23:00 Batch N2 North Mail Ash 130 · Birch 50 · Cedar 10 200 +80",
    "23:00 Batch S2 South Mail Ash 40 · Birch 50 · Cedar 10 100 −10",
    "03:00 Correction to S1 Columns swapped South Day Ash 50 → 190 · Birch 190 → 50 · Cedar 10 250 +280",
  ]

  expect tab.texts(css(".reports thead th")).last() == "Toward Ash"
  tab.click("Correction to S1")
  expect cursor_times(tab) == ["23:00", "03:00"] and tab.count(css(".reports tbody tr")) == 1
  set_cursors(tab, "01:00", "02:00")
  expect tab.is_visible("Nothing was reported between the cursors.")
}

test "a refiled batch says where it was, and its swing moves between the districts" {
  corrections = "Time,Batch,District,Ash,Birch,Cedar,Blank\n01:00,N1,South,120,60,15,5"
  tab = open_with(Source { ..village, corrections })
  set_cursors(tab, "00:00", "01:00")
  expect tab.texts(css(".reports tbody tr"))
    == ["01:00 Correction to N1 Was North, Day South Day Ash 120 · Birch 60 · Cedar 15 200 0"]
  expect tab.texts(css(".split-table tbody tr"))
    == ["All districts 0 0 0", "North +60 +60 0", "South −60 −60 0"]
  expect tab.is_visible("+ is toward Birch, and − is toward Ash.")
}

test "on a phone the opening page is short, and the last report can be scrolled to" {
  tab = open_tab("/")
  tab.resize(390, 800)
  expect tab.bounding_box(css("html")).height < 3900.0
  list = css(".reports div:has(> table)")
  tab.scroll_by(list, 0.0, 9000.0)
  (box, rows) = (tab.bounding_box(list), tab.bounding_boxes(css(".reports tbody tr")))
  expect rows.size == 24
    and box.y < rows[23].y
    and rows[23].y + rows[23].height < box.y + box.height + 1.0
  tab.click("Correction to UNI-09")
  expect tab.count(css(".reports tbody tr")) == 1
}
