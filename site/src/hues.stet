// The candidates' colors, by the numbers that the style sheet has for them. Number 0 is for a tie.
import ./rules/count { Pair }

const hues = 10

pub fn hue_of(candidate: Size, plotted: Pair) -> Int {
  claim 1 <= result <= hues
  claim if candidate < hues { result == candidate + 1 }

  if candidate < hues { return candidate + 1 }

  // Any more would be hard to tell apart, so the rest share the last two colors. Of two plotted
  // candidates who would have the same one, the later takes the other.
  (earlier, later) = (min(plotted.upper, plotted.lower), max(plotted.upper, plotted.lower))
  gives_way = candidate == later and earlier >= hues - 2 and earlier % 2 == later % 2
  hues - 1 + (candidate + (if gives_way { 1 } else { 0 })) % 2
}

pub proof fn plotted_candidates_differ(plotted: Pair) {
  require plotted.upper != plotted.lower
  claim hue_of(plotted.upper, plotted) != hue_of(plotted.lower, plotted)
}
