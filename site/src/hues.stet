// The candidates' colors, by the numbers that the style sheet has for them. Number 0 is for a tie.
import ./rules/count { Pair }

const hues = 8

pub fn hue_of(candidate: Size, plotted: Pair) -> Int {
  claim 1 <= result <= hues
  claim if candidate < 8 { result == candidate + 1 }

  candidate % 8 + 1
}

pub proof fn plotted_candidates_differ(plotted: Pair) {
  require plotted.upper != plotted.lower
  claim hue_of(plotted.upper, plotted) != hue_of(plotted.lower, plotted)
}
