// The layers of the chart. Their SVGs stretch to fit, so all text is HTML that's placed over them.
import ../clock
import ../desk
import ../words
import ./lanes { Bar, bands_in, bars_in, outline }
import ./lens
import ./plot { Plot }
import ./ticks { clock_step, multiples_in, round_step }

live plot = Plot(desk.night, lens.track, lens.pair, lens.window)
live upper = "{words.name(desk.night, lens.pair.upper)}"
live lower = "{words.name(desk.night, lens.pair.lower)}"

pub view MarginPlot() {
  live zero = @plot.y(0).clamp(0.0, 100.0)

  <div class="plot">
    for margin in multiples_in(@plot.scale, round_step(@plot.scale.width() / 7.0)) {
      <div
        class="level candidate-{lens.hue(words.favored(lens.pair, margin))}"
        class.even={margin == 0}
        style.top="{@plot.y(margin)}%"
      >
        <span>
          if margin == 0 { "Even" } else { "+{margin.abs().with_commas()}" }
        </span>
      </div>
    }
    <svg
      viewBox="0 0 100 100"
      preserveAspectRatio="none"
      role="img"
      aria-label="The margin between {@upper} and {@lower}"
    >
      <clipPath id="above-even"><rect width="100" height={@zero}/></clipPath>
      <clipPath id="below-even"><rect y={@zero} width="100" height={100.0 - @zero}/></clipPath>
      <path class="zone" d={@plot.upper_zone}/>
      <path class="zone" d={@plot.lower_zone}/>
      <g class="above candidate-{lens.hue(lens.pair.upper)}">
        <path class="area" d={@plot.area}/>
        <path class="line" d={@plot.line}/>
      </g>
      <g class="below candidate-{lens.hue(lens.pair.lower)}">
        <path class="area" d={@plot.area}/>
        <path class="line" d={@plot.line}/>
      </g>
    </svg>
    if @zero > 0.0 {
      <span class="side top candidate-{lens.hue(lens.pair.upper)}">"↑ {@upper} ahead"</span>
    }
    if @zero < 100.0 {
      <span class="side bottom candidate-{lens.hue(lens.pair.lower)}">"↓ {@lower} ahead"</span>
    }
    <Corrections/>
    <Call/>
  </div>
}

view Corrections() {
  for i, entry in desk.night.ledger.entries key i {
    if not entry.is_correction() { continue }
    time = entry.report.time
    x = lens.x_of(time)
    if not (0.0 <= x <= 100.0) { continue }
    margin = desk.night.moments[desk.night.moment_at(time)].margin(lens.pair)
    <span
      class="correction"
      style.left="{x.round_to(2)}%"
      style.top="{@plot.y(margin).round_to(2)}%"
    ></span>
  }
}

view Call() {
  moment = desk.night.moments[desk.night.decided_at() else return]
  x = lens.x_of(moment.time)

  if 0.0 <= x <= 100.0 {
    <div
      class="call"
      class.early={x < 50.0}
      class.high={@plot.y(moment.margin(lens.pair)) > 50.0}
      style.left="{x.round_to(2)}%"
    >
      <span>"Beyond reach " <b>{words.when(desk.night, moment.time)}</b></span>
    </div>
  }
}

pub view LeaderLane() {
  <div class="leaders">
    <span class="lane-name">"Leader"</span>
    for i, band in bands_in(desk.night, lens.track, lens.window) key i {
      <div
        class="band {band.spell.reach.name} candidate-{lens.hue(band.spell.leader)}"
        style.left="{band.span.from.round_to(2)}%"
        style.width="{band.span.width().round_to(2)}%"
      >
        if band.spell.leader is some(leader) and band.span.width() > 7.0 {
          <span>
            {words.name(desk.night, leader)} <span class="state">" {band.spell.reach.label}"</span>
          </span>
        }
      </div>
    }
  </div>
}

pub view BatchLane() {
  live bars = bars_in(desk.night, lens.track, lens.pair, lens.window)

  <div class="batches">
    <span class="lane-name">"Batches"</span>
    <svg
      viewBox="0 0 100 100"
      preserveAspectRatio="none"
      role="img"
      aria-label="What each report did to the margin"
    >
      <path
        class="bars candidate-{lens.hue(lens.pair.upper)}"
        d={outline(@bars.filter(bar => bar.net > 0))}
      />
      <path
        class="bars candidate-{lens.hue(lens.pair.lower)}"
        d={outline(@bars.filter(bar => bar.net < 0))}
      />
      <path class="bars candidate-0" d={outline(@bars.filter(bar => bar.net == 0))}/>
      <path class="corrected" d={outline(@bars.filter(bar => bar.is_correction))}/>
    </svg>
    for bar in @bars if bar.span.width() > 3.5 { <BarLabel bar={bar}/> }
  </div>
}

view BarLabel(bar: Bar) {
  (from, to) = (max(bar.span.from, 0.0), min(bar.span.to, 100.0))

  if to - from < 3.5 { return }

  report = desk.night.ledger.entries[bar.entry].report

  <div class="bar-label" class.under={bar.net >= 0} style.left="{from}%" style.width="{to - from}%">
    <span>{words.batch_name(desk.night.count(), report.batch)}</span>
    <b class="candidate-{lens.hue(words.favored(lens.pair, bar.net))}">
      "+{bar.net.abs().with_commas()}"
    </b>
  </div>
}

pub view AxisLabels() {
  live least = lens.window.width() / 11.0
  live step = if lens.axis == :clock { clock_step(@least) } else { round_step(@least) }

  <div class="axis" aria-hidden="true">
    for value in multiples_in(lens.window, @step) {
      <span
        class.minor={(value / @step) % 2 != 0}
        style.left="{lens.window.percent(F64(value)).round_to(2)}%"
      >
        if lens.axis == :ballots {
          {value.with_commas()}
        } else if words.is_long(desk.night) and value % clock.day == 0 {
          {clock.day_of(value)}
        } else {
          {clock.time_of_day(value)}
        }
      </span>
    }
  </div>
}
