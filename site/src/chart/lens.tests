import test_tabs { BrowserTab, css }
import ../browsing { open_with }
import ../paste/source { Source }

// Ash leads at 21:00, Ivy at 22:00 and Ash again at 23:00, and the rest are far behind.
const crowded = Source {
  batches: """
    Time,Batch,Ward,Ash,Birch,Cedar,Dogwood,Elm,Fir,Gum,Hazel,Ivy,Juniper,Kapok
    21:00,1,North,500,1,2,3,4,5,6,7,100,9,10
    22:00,2,South,100,1,2,3,4,5,6,7,900,9,10
    23:00,3,North,700,1,2,3,4,5,6,7,100,9,10
    """,
}

// The numbers of the colors that these elements have.
fn hues_of(tab: BrowserTab, selector: Str, showing: Str = "") -> List<Int> {
  List
    .filled_by(12, i => i)
    .filter(i => tab.count(css("{selector}.candidate-{i}", showing: showing)) > 0)
}

test "the first and ninth candidates differ in color, and each has one color all over the page"
    with test_tabs {
  tab = open_with(crowded)
  tab.press_in("Cursor A", "Home")
  (ash, ivy) = (hues_of(tab, ".above"), hues_of(tab, ".below"))
  expect ash == [1] and ivy.size == 1 and ivy != ash

  for (name, hue) in [("Ash", ash), ("Ivy", ivy)] {
    for part in [".totals div", ".side", ".band", ".turns button", ".standings b"] {
      expect hues_of(tab, part, showing: name) == hue
    }
  }

  expect hues_of(tab, ".split-table .net", showing: "+") == ash
  expect hues_of(tab, ".split-table .net", showing: "−") == ivy
}

test "two candidates who would share a color differ once they're plotted together" with test_tabs {
  tab = open_with(crowded)
  tab.type("Candidate above", "Kapok")
  expect hues_of(tab, ".below") == [9] and hues_of(tab, ".above") == [10]
  for part in [".totals div", ".standings b"] {
    expect hues_of(tab, part, showing: "Ivy") == [9]
      and hues_of(tab, part, showing: "Kapok") == [10]
  }

  expect hues_of(tab, ".split-table .net", showing: "−") == [9]
}
