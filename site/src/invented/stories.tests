import ../clock
import ../pasting { night_of }

fn turns_in(source: Source) -> List<Text> {
  night = night_of(source)
  count = night.count()
  night.turns().map(turn => {
    event = match turn.event {
      :takes_lead(who) => "{count.candidates[who]} leads"
      :out_of_reach(who) => "{count.candidates[who]} called"
      :call_withdrawn(who) => "{count.candidates[who]} uncalled"
    }

    "{clock.time_of_day(night.moments[turn.moment].time)} {event}"
  })
}

test "each story happens as its teaser says" {
  expect turns_in(Story.mayor.source())
    == ["20:17 Okafor leads", "22:12 Lindqvist leads", "03:00 Okafor leads", "05:14 Okafor called"]
  expect turns_in(Story.bond.source())
    == ["02:27 Yes called", "02:45 Yes uncalled", "03:41 Yes called"]
  expect turns_in(Story.council.source()) == ["23:36 Brandt leads", "01:21 Tanaka leads"]
  expect turns_in(Story.treasurer.source()) == ["21:28 Adeyemi leads", "02:30 Adeyemi called"]
}

test "each story ends on its own figures" {
  (story, votes, outstanding): (Story, List<Int>, Int?) = each(
    (Story.mayor, [36_803, 34_127, 6_214], 0),
    (Story.bond, [13_968, 11_691], 0),
    (Story.council, [3_393, 2_939, 598, 600], none),
    (Story.treasurer, [7_926, 5_850], 0),
  )

  closing = night_of(story.source()).closing()
  expect closing.votes == votes and closing.outstanding == outstanding
}

test "the treasurer is never called on the districts' totals alone" {
  source = Story.treasurer.source()
  expected = source.expected.lines().filter(line => not line.has(':')).join("\n")
  expect turns_in(Source { ..source, expected }) == ["21:28 Adeyemi leads"]
}
