import test_tabs { css, open_tab }
import ./fixture { open_with, village }
import ./paste/source { Source }

with test_tabs

test "the page opens on an invented count, and says that it's invented" {
  tab = open_tab("/")
  expect tab.texts(css(".contest .badge, h1"))
    == ["Invented", "Okafor passed beyond reach at 05:14"]
}

test "opening an invented count doesn't lose one's own" {
  tab = open_with(village)
  tab.click("Open")
  tab.click("Saltmarsh ferry bond")
  expect tab.texts(css("h1")) == ["Yes passed beyond reach at 03:41"]
  tab.click("Open")
  tab.click("My count")
  expect tab.texts(css(".contest .badge, h1")) == ["Ash passed beyond reach at 03:00"]
}

test "a saved count that can't be read isn't charted" {
  tab = open_with(Source { ..village, corrections: "nonsense" })
  expect tab.is_visible("Invented")
}

test "the page fits a phone, with each district's figures under their own headings" {
  tab = open_with(village)
  tab.resize(390, 800)
  expect not tab.overflows_horizontally(css("html"))
  expect tab.texts(css(".districts th")) == ["District", "Counted", "Expected", "Outstanding"]
  expect tab.texts(css(".districts td"))[..4] == ["North", "400", "450", "50"]
  tab.click("Edit my count")
  button = tab.bounding_box("Chart this count")
  expect button.x + button.width <= 390.0 and button.y + button.height <= 800.0
}

test "clicking about at random breaks nothing" {
  set_time_limit(120s)

  open_with(village).run_random_steps(60)
}
