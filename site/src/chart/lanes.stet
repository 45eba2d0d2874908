// The two lanes under the plot: who led when, and a bar for each report. As in the plot, every
// coordinate is a percentage of its lane.
import ../rules/count { Pair }
import ../rules/night { Night }
import ../rules/standing { Standing }
import ./track { Span, Track }

pub table Reach | label: Str {
  within        | "leads"
  unknown       | "leads, outstanding ballots unknown"
  beyond        | "is beyond reach"
}

// A stretch with the same leader, who may not be one of the pair that's plotted.
pub data Band { leader: Size?, reach: Reach, span: Span }

pub fn bands_in(night: Night, track: Track, window: Span) -> List<Band> {
  var bands = List<Band>()
  for i, moment in night.moments {
    (leader, reach) = (moment.lead?.leader, reach_at(moment))
    end = track.places.get(i + 1) else track.whole.to

    // A band goes back when the ballots counted do, so that the later state is the one that shows.
    while bands.last() is some(last) and last.span.from > track.places[i] { _ = bands.pop() }
    if edit bands.last() is some(last) {
      is_same = last.leader == leader and last.reach == reach
      last.span.to = if is_same { end } else { track.places[i] }
      if is_same { continue }
    }

    bands.push(Band { leader, reach, span: Span { from: track.places[i], to: end } })
  }

  bands.filter_map(band => visible_part(band.span, window).map(span => Band { ..band, span }))
}

fn reach_at(moment: Standing) -> Reach {
  if moment.uncatchable() is not none { return :beyond }
  if moment.outstanding is none { :unknown } else { :within }
}

fn visible_part(span: Span, window: Span) -> Span? {
  (from, to) = (max(window.percent(span.from), 0.0), min(window.percent(span.to), 100.0))
  if from < to { Span { from, to } } else { none }
}

// `net` is what the entry did to the margin, and the bar rises or falls from the lane's middle.
pub data Bar { key entry: Size, net: Int, is_correction: Bool, span: Span, height: F64 }

const thinnest_bar = 0.14
const lowest_bar = 1.5
const tallest_bar = 46.0

pub fn bars_in(night: Night, track: Track, pair: Pair, window: Span) -> List<Bar> {
  var bars = List<Bar>()
  for i, entry in night.ledger.entries {
    if not track.slots[i].meets(window) { continue }
    (from, to) = (window.percent(track.slots[i].from), window.percent(track.slots[i].to))
    half = max((to - from) * 0.44, thinnest_bar / 2.0)
    span = Span { from: (from + to) / 2.0 - half, to: (from + to) / 2.0 + half }
    net = entry.change(:margin(pair))
    bars.push(Bar { entry: i, net, is_correction: entry.is_correction(), span, height: 0.0 })
  }

  largest = max(bars.map(bar => bar.net.abs()).max() else 0, 1)
  for edit bar in bars {
    bar.height = max(tallest_bar * F64(bar.net.abs()) / F64(largest), lowest_bar)
  }

  bars
}

// One path for many bars, since a long count has thousands.
pub fn outline(bars: [Bar]) -> Text {
  shapes = bars.map(bar => {
    tip = if bar.net >= 0 { 50.0 - bar.height } else { 50.0 + bar.height }
    "M{bar.span.from.to_fixed(2)},50V{tip.to_fixed(2)}H{bar.span.to.to_fixed(2)}V50Z"
  })

  shapes.join("")
}
