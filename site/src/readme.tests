// README.md's example, which this pastes just as it's shown there.
import test_tabs { css, open_tab }
import ./browsing { mark_rest }

const readme: Str = embed "../../README.md"

test "the example gives the headline and the figures that README.md says" with test_tabs {
  tab = open_tab("/")
  tab.click("Paste a count")
  for box in ["Batches", "Corrections", "Expected ballots"] {
    rest = readme.cut_text("under **{box}**:\n\n```csv\n").1 else panic("{box} has no example")
    tab.paste(box, rest.cut_text("```").0)
  }

  tab.click(mark_rest)
  tab.click("Chart this count")
  headline = "Okafor passed beyond reach at 03:10"
  expect tab.texts(css("h1")) == [headline] and readme.contains("“{headline}”")
  expect tab.texts(css(".detail"))[0]
    .starts_with("The lead was then 338 votes, with 90 ballots left to count.")
}
