// The chart's card, with its controls.
import icons { Icon }
import widgets/menus
import ../desk
import ../words
import ./frame { Frame }
import ./overview { Overview }
import ./lens
import ./track { Axis }

pub view Chart() {
  <section class="chart dark" aria-label="Chart">
    <Toolbar/>
    <Frame/>
    <Overview/>
    <ul class="legend">
      <li><span class="swatch zone"></span>"Margin would exceed all outstanding ballots"</li>
      <li><span class="swatch unknown"></span>"Outstanding ballots unknown"</li>
      <li><span class="swatch diamond"></span>"Correction"</li>
    </ul>
  </section>
}

view Toolbar() {
  <div class="toolbar">
    <div class="segmented" role="group" aria-label="Run the chart by">
      for axis in Axis.all {
        <button class="small" aria-pressed={lens.axis == axis} on.click={lens.set_axis(axis)}>
          {axis.label}
        </button>
      }
    </div>
    if desk.night.count().candidates.size > 2 {
      <div class="pair">
        <Side
          label="Candidate above"
          candidate={lens.pair.upper}
          on.choose={lens.compare(value, lens.pair.lower)}
        />
        "against"
        <Side
          label="Candidate below"
          candidate={lens.pair.lower}
          on.choose={lens.compare(lens.pair.upper, value)}
        />
      </div>
    }
    <ZoomButtons/>
  </div>
}

view ZoomButtons() {
  <div class="zoom">
    <button
      class="small ghost icon"
      aria-label="Zoom out"
      data-tip="Zoom out"
      disabled={not lens.is_zoomed}
      on.click={lens.zoom_by(0.5)}
    >
      <Icon name={icons.zoom_out}/>
    </button>
    <button
      class="small ghost icon"
      aria-label="Zoom in"
      data-tip="Zoom in"
      disabled={not lens.can_zoom_in}
      on.click={lens.zoom_by(2.0)}
    >
      <Icon name={icons.zoom_in}/>
    </button>
    <button
      class="small ghost"
      aria-label="Whole night"
      disabled={not lens.is_zoomed}
      on.click={lens.show_all()}
    >
      <span class="wide-only">"Whole night"</span>
      <span class="narrow-only">"All"</span>
    </button>
    <Help/>
  </div>
}

view Side(label: Str, candidate: Size, on.choose: Size) {
  <select
    class="candidate-{lens.hue(candidate)}"
    aria-label={label}
    value={candidate}
    on.change={on.choose(value)}
  >
    for i, name in desk.night.count().candidates key i { <option value={i}>{name}</option> }
  </select>
}

view Help() {
  <menus.Popover
    class="small ghost icon"
    aria-label="How to use the chart"
    popup_label="How to use the chart"
  >
    view label() { <Icon name={icons.circle_question_mark}/> }
    <div class="help">
      <p>
        <b>"The line"</b>
        " is the margin between two candidates. Each bar below it is what one batch or correction did to that margin."
      </p>
      <p>
        <b>"To explain a swing,"</b>
        " drag the cursors A and B, click where one should go, or Shift-drag across it. Click a bar to pick out its report."
      </p>
      <p><b>"To zoom,"</b>" scroll or pinch over the chart. Then drag to move along the night."</p>
    </div>
  </menus.Popover>
}
