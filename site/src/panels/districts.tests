import test_tabs { css }
import ../browsing { open_with, set_cursors }
import ../fixture { village }
import ../paste/source { Source }

with test_tabs

test "each district shows what it had left at the second cursor, or why that's unknown" {
  tab = open_with(Source { ..village, expected: "District,Expected\nNorth,399\nSouth,550\nEast," })
  set_cursors(tab, "21:00", "23:00")
  expect tab.texts(css(".districts h2, .districts tbody tr")) == [
    "Districts at B, 23:00",
    "North Over its estimate 400 399 Unknown",
    "South 350 550 200",
    "East No estimate 0 Unknown Unknown",
  ]

  expect tab.count(css("progress[max='550'][value='350']")) == 1
}
