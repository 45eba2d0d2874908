// The shapes of the margin's plot. All coordinates are percentages of the plot's box, measured from
// its top left corner, so the same numbers place both the SVG's paths and the labels over it.
import ../rules/count { Pair }
import ../rules/night { Night }
import ./track { Axis, Span, Track }

pub data Point { x: F64, y: F64 }

pub data Plot {
  // The range of margins from the bottom of the plot to its top.
  scale: Span,
  line: Text,
  area: Text,
  // The regions in which a margin would exceed the outstanding ballots, one above and one below.
  upper_zone: Text,
  lower_zone: Text,
}

pub fn Plot.y(self, margin: Int) -> F64 { height_of(margin, @scale) }

fn height_of(margin: Int, scale: Span) -> F64 { 100.0 - scale.percent(F64(margin)) }

pub fn Plot.new(night: Night, track: Track, pair: Pair, window: Span) -> Plot {
  (first, last) = track.moments_across(window)
  moments = night.moments[first..last + 1]
  xs = track.places[first..last + 1].map(place => window.percent(place))
  margins = moments.map(moment => moment.margin(pair))
  scale = fit(margins)
  line = trace(xs, margins.map(margin => some(height_of(margin, scale))), track.axis)
  above = moments.map(moment => moment.outstanding.map(ballots => height_of(ballots, scale)))
  below = moments.map(moment => moment.outstanding.map(ballots => height_of(-ballots, scale)))
  Plot {
    scale,
    line: path_through(line[0]),
    area: fill_to(line, height_of(0, scale)),
    upper_zone: fill_to(trace(xs, above, track.axis), -10.0),
    lower_zone: fill_to(trace(xs, below, track.axis), 110.0),
  }
}

// The scale follows what's in view, so that a small batch shows once it's magnified.
fn fit(margins: [Int]) -> Span {
  (low, high) = (F64(margins.min() else 0), F64(margins.max() else 0))
  room = max((high - low) * 0.16, 2.0)
  Span { from: low - room, to: high + room }
}

// Gives a run of points for each stretch in which the height is known. By the clock, a height holds
// until the next report. By ballots it slopes, so a steep stretch is a lopsided batch.
fn trace(xs: [F64], heights: [F64?], axis: Axis) -> List<List<Point>> {
  var runs = List<List<Point>>(), run = List<Point>()
  for i, x in xs {
    if (axis == :clock or heights[i] is none) and run.last() is some(last) {
      run.push(Point { x, y: last.y })
    }

    if heights[i] is some(y) {
      run.push(Point { x, y })
    } else if not run.is_empty() {
      runs.push(replace(edit run, []))
    }
  }

  if not run.is_empty() { runs.push(run) }
  runs
}

fn path_through(points: [Point]) -> Text {
  "M" + points.map(point => "{point.x.to_fixed(2)},{point.y.to_fixed(2)}").join(" ")
}

fn fill_to(runs: [List<Point>], y: F64) -> Text {
  shapes = runs.map(run => {
    corners = [Point { x: run[run.size - 1].x, y }, Point { x: run[0].x, y }]
    "{path_through(run + corners)}Z"
  })

  shapes.join("")
}
