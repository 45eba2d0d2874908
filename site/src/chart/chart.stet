// The chart's card, with its controls.
import ../desk
import ../words
import ./drawing { AxisLabels, BatchLane, LeaderLane, MarginPlot }
import ./lens
import ./track { Axis }

pub view Chart() {
  <section class="chart dark" aria-label="Chart">
    <Toolbar/>
    <div class="frame" id="frame">
      <MarginPlot/>
      <LeaderLane/>
      <BatchLane/>
      <AxisLabels/>
    </div>
    <ul class="legend">
      <li><span class="swatch zone"></span>"Margin would exceed all outstanding ballots"</li>
      <li><span class="swatch unknown"></span>"Outstanding ballots unknown"</li>
      <li><span class="swatch diamond"></span>"Correction"</li>
    </ul>
  </section>
}

view Toolbar() {
  <div class="toolbar">
    <div class="segmented" role="group" aria-label="Run the chart by">
      for axis in Axis.all {
        <button class="small" aria-pressed={lens.axis == axis} on.click={lens.set_axis(axis)}>
          {axis.label}
        </button>
      }
    </div>
    if desk.night.count().candidates.size > 2 {
      <div class="pair">
        <Side
          label="Candidate above"
          candidate={lens.pair.upper}
          on.choose={lens.compare(value, lens.pair.lower)}
        />
        "against"
        <Side
          label="Candidate below"
          candidate={lens.pair.lower}
          on.choose={lens.compare(lens.pair.upper, value)}
        />
      </div>
    }
  </div>
}

view Side(label: Str, candidate: Size, on.choose: Size) {
  <select
    class="candidate-{words.hue(candidate)}"
    aria-label={label}
    value={candidate}
    on.change={on.choose(value)}
  >
    for i, name in desk.night.count().candidates key i { <option value={i}>{name}</option> }
  </select>
}
