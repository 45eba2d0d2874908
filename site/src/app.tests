import test_tabs { css, open_tab }
import ./fixture { open_with, village }
import ./paste/source { Source }

with test_tabs

test "the page opens on an invented count, and says that it's invented" {
  tab = open_tab("/")
  expect tab.texts(css(".contest .badge, h1"))
    == ["Invented", "Okafor passed beyond reach at 05:14"]
}

test "opening an invented count doesn't lose one's own" {
  tab = open_with(village)
  tab.click("Open")
  tab.click("Saltmarsh ferry bond")
  expect tab.texts(css("h1")) == ["Yes passed beyond reach at 03:41"]
  tab.click("Open")
  tab.click("My count")
  expect tab.texts(css(".contest .badge, h1")) == ["Ash passed beyond reach at 03:00"]
}

test "a saved count that can't be read isn't charted" {
  tab = open_with(Source { ..village, corrections: "nonsense" })
  expect tab.is_visible("Invented")
}
