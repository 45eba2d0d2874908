import json
import test_tabs { css, open_tab }
import ./browsing { open_with, open_with_saved }
import ./clock
import ./fixture { village }
import ./paste/source { Source }

with test_tabs

test "the page opens on an invented count, and says that it's invented" {
  tab = open_tab("/")
  expect tab.texts(css(".contest .badge, h1"))
    == ["Invented", "Okafor passed beyond reach at 05:14"]
}

test "opening an invented count doesn't lose one's own" {
  tab = open_with(village)
  tab.click("Open")
  tab.click("Saltmarsh ferry bond")
  expect tab.texts(css("h1")) == ["Yes passed beyond reach at 03:41"]
  tab.click("Open")
  tab.click("My count")
  expect tab.texts(css(".contest .badge, h1")) == ["Ash passed beyond reach at 03:00"]
}

test "a saved count that can't be read isn't charted, and is still there to mend" {
  tab = open_with(Source { ..village, corrections: "nonsense" })
  expect tab.is_visible("Invented")
  tab.click("Paste a count")
  expect tab.value("Batches") == village.batches and tab.count(css(".problems li")) == 1
}

test "the page says so when it shows an invented count in place of one's own" {
  tab = open_with(Source { ..village, corrections: "nonsense" })
  expect tab.texts(css(".alert p"))
    == ["Your saved count has lines to mend, so this is an invented one."]
  tab.click("Mend my count")
  expect tab.value("Corrections") == "nonsense"
}

test "a count that was saved with an afternoon time has the notice, and waits in the editor" {
  expected = "District, Expected, Time\nNorth, 900, 16:00"
  tab = open_with_saved(json.fill(`{"batches":?,"expected":?}`, village.batches, expected))
  tab.click("Mend my count")
  expect tab.value("Expected ballots") == expected and tab.value("Ash") == "candidate"
  expect tab.texts(css(".box.expected .problems li"))[0].contains("Give every time a date")
}

test "whatever is saved is either charted or has a notice, and never both" {
  saved = each(
    Source {},
    village,
    Source { ..village, batches: "" },
    Source { ..village, expected: "North,450" },
  )

  tab = open_with(saved)
  is_charted = tab.texts(css(".contest")) == [village.title]
  expect tab.is_visible("Mend my count") == (saved != (Source {}) and not is_charted)
}

test "the page fits a phone, with each district's figures under their own headings" {
  tab = open_with(village)
  tab.resize(390, 800)
  expect not tab.overflows_horizontally(css("html"))
  expect tab.texts(css(".districts th")) == ["District", "Counted", "Expected", "Outstanding"]
  expect tab.texts(css(".districts td"))[..4] == ["North", "400", "450", "50"]
  tab.click("Edit my count")
  button = tab.bounding_box("Chart this count")
  expect button.x + button.width <= 390.0 and button.y + button.height <= 800.0
}

test "clicking about at random breaks nothing" {
  set_time_limit(120s)

  open_with(village).run_random_steps(60)
}

// 5,000 batches from 400 districts, six seconds apart, which all leave Ash one vote further ahead.
fn large_city() -> Source {
  var batches = "Time,Batch,District,Type,Ash,Birch,Cedar,Dogwood\n"
  for i in 0..5000 {
    time = clock.time_of_day(20 * clock.hour + 6 * (i + 1))
    batches += "{time},B{i},Ward {i % 400},Type {i % 3},{40 + i % 7},{39 + i % 7},{11 - i % 7},{10 - i % 7}\n"
  }

  expected = List.filled_by(400, i => "Ward {i},{if i < 200 { 1300 } else { 1200 }}").join("\n")
  Source { batches, expected: "District,Expected\n{expected}" }
}

test "a large city's count is charted, and its cursors move" {
  set_time_limit(120s)

  // After 4,951 batches of 100 ballots, the lead of 4,951 first exceeds the 4,900 that are left.
  tab = open_with(large_city())
  expect tab.texts(css("h1")) == ["Ash passed beyond reach at 04:15:06"]
  for _ in 0..10 { tab.press_in("Cursor B", "left") }
  expect tab.texts(css(".why h2")) == ["4,990 votes toward Ash"]
  for _ in 0..10 { tab.click("Zoom in") }
  expect tab.count(css(".bar-label")) > 0
}

test "a large city's count is charted with five rows of ballots left from each district" {
  set_time_limit(120s)

  // Each row has a time of its own, between two batches, and is true but for one ballot too many.
  var expected = "District,Type,Left,Time\n"
  for row in 0..2000 {
    (ward, round) = (row % 400, row / 400)
    var left = 1
    for i in ward..5000 by 400 {
      if i >= 2 * row and (round < 2 or i % 3 == round - 2) { left += 100 }
    }

    kind = if round < 2 { "" } else { "Type {round - 2}" }
    expected += "Ward {ward},{kind},{left},{clock.time_of_day(20 * clock.hour + 12 * row + 1)}\n"
  }

  // After 4,963 batches, the lead first exceeds the 3,700 that are left and the 1,200 too many.
  tab = open_with(Source { ..large_city(), expected })
  expect tab.texts(css("h1")) == ["Ash passed beyond reach at 04:16:18"]
}
