import ../desk
import ./lens
import ./plot { Plot }

// The whole night in small, with the part that's in view. Pressing on it moves that part.
pub view Overview() {
  var is_held = false
  live whole = Plot(desk.night, lens.track, lens.pair, lens.track.whole)
  live from = lens.track.whole.percent(lens.window.from)
  live to = lens.track.whole.percent(lens.window.to)

  fn move(event: PointerEvent) {
    if @is_held {
      lens.center_on(lens.track.whole.place_at(100.0 * event.x / event.width))
    }
  }

  <div
    class="overview"
    id="overview"
    class.zoomed={lens.is_zoomed}
    aria-hidden="true"
    on.pointerdown={
      @is_held = event.button == 0
      move(event)
    }
    on.pointermove={move(event)}
    on.pointerup={@is_held = false}
    on.pointercancel={@is_held = false}
  >
    <svg viewBox="0 0 100 100" preserveAspectRatio="none"><path d={@whole.area}/></svg>
    <div class="window" style.left="{@from}%" style.width="{@to - @from}%"></div>
  </div>
}
