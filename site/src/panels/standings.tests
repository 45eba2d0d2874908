import test_tabs { css }
import ../browsing { open_with, set_cursors }
import ../fixture { village }
import ../paste/source { Source }

with test_tabs

test "the totals have the original just before its correction, and only the correction after" {
  tab = open_with(village)
  set_cursors(tab, "02:59", "03:00")
  expect tab.texts(css(".standings tr")) == [
    "Figure A, 02:59 B, 03:00 Change",
    "Ash 340 480 +140",
    "Birch 350 210 −140",
    "Cedar 45 45 0",
    "Blank or spoiled 15 15 0",
    "Ballots counted 750 750 0",
    "Outstanding 250 250 0",
    "Lead Birch by 10 Ash by 270",
    "Beyond reach? No Yes",
  ]
}

test "once a district passes its estimate, the outstanding ballots are unknown" {
  tab = open_with(Source { ..village, expected: "District,Expected\nNorth,400\nSouth,450" })
  set_cursors(tab, "03:00", "04:00")
  expect tab.texts(css(".standings tr"))[6..]
    == ["Outstanding 100 Unknown", "Lead Ash by 270 Ash by 220", "Beyond reach? Yes Can't say"]
}
