// The two lanes under the plot: who led when, and a bar for each report. As in the plot, every
// coordinate is a percentage of its lane.
import ../rules/count { Pair }
import ../rules/night { Night }
import ./spells { Spell, is_fair_spell, spells_of }
import ./track { Span, Track }

pub data Band { spell: Spell, span: Span }

pub fn bands_in(night: Night, track: Track, window: Span) -> List<Band> {
  claim every band in result { is_fair_spell(band.spell, night, track.axis) }

  spells_of(night, track.axis).filter_map(spell => {
    to = spell.to.map(place => F64(place)) else track.whole.to
    Band { spell, span: try visible_part(Span { from: F64(spell.from), to }, window) }
  })
}

fn visible_part(span: Span, window: Span) -> Span? {
  (from, to) = (max(window.percent(span.from), 0.0), min(window.percent(span.to), 100.0))
  if from < to { Span { from, to } } else { none }
}

// `net` is what the entry did to the margin, and the bar rises or falls from the lane's middle.
pub data Bar { key entry: Size, net: Int, is_correction: Bool, span: Span, height: F64 }

const thinnest_bar = 0.14
const lowest_bar = 1.5
const tallest_bar = 46.0

pub fn bars_in(night: Night, track: Track, pair: Pair, window: Span) -> List<Bar> {
  var bars = List<Bar>()
  for i, entry in night.ledger.entries {
    if not track.slots[i].meets(window) { continue }
    (from, to) = (window.percent(track.slots[i].from), window.percent(track.slots[i].to))
    gap = min(to - from, 100.0) * 0.06
    half = max((to - from) / 2.0 - gap, thinnest_bar / 2.0)
    span = Span { from: (from + to) / 2.0 - half, to: (from + to) / 2.0 + half }
    net = entry.change(:margin(pair))
    bars.push(Bar { entry: i, net, is_correction: entry.is_correction(), span, height: 0.0 })
  }

  largest = max(bars.map(bar => bar.net.abs()).max() else 0, 1)
  for edit bar in bars {
    bar.height = max(tallest_bar * F64(bar.net.abs()) / F64(largest), lowest_bar)
  }

  bars
}

// One path for many bars, since a long count has thousands.
pub fn outline(bars: [Bar]) -> Text {
  shapes = bars.map(bar => {
    tip = if bar.net >= 0 { 50.0 - bar.height } else { 50.0 + bar.height }
    "M{bar.span.from.to_fixed(2)},50V{tip.to_fixed(2)}H{bar.span.to.to_fixed(2)}V50Z"
  })

  shapes.join("")
}
