// The part of the chart that takes drags, pinches, the wheel and the keys.
import extra/gestures { Motion }
import ./drawing { AxisLabels, BatchLane, LeaderLane, MarginPlot }
import ./lens

var pointers = gestures.Pointers.new()

pub view Frame() {
  <div
    class="frame"
    id="frame"
    tabindex="0"
    role="group"
    aria-label="Timeline. Plus and minus zoom it, and the arrow keys move along it."
    on.pointerdown={if event.button == 0 { @pointers.press(event) }}
    on.pointermove={if @pointers.move(event) is some(motion) { follow(motion, event.width) }}
    on.pointerup={@pointers.lift(event)}
    on.pointercancel={@pointers.cancel(event)}
    on.wheel={turn_wheel(event)}
    on.keydown={press_key(event)}
  >
    <MarginPlot/>
    <LeaderLane/>
    <BatchLane/>
    <AxisLabels/>
  </div>
}

fn follow(motion: Motion, width: F64) {
  lens.follow(100.0 * (motion.x - motion.dx) / width, 100.0 * motion.x / width, motion.scale)
}

fn turn_wheel(event: PointerEvent) {
  is_sideways = event.dx.abs() > event.dy.abs() or event.shift
  motion = gestures.wheel(event, always_zooms: not is_sideways)

  // With nothing left to zoom out of, the wheel goes back to scrolling the page.
  if not lens.is_zoomed and motion.scale <= 1.0 and not event.ctrl { return }
  event.prevent_default()
  follow(motion, event.width)
}

fn press_key(event: KeyEvent) {
  if event.key is "ArrowUp" | "ArrowDown" { return }
  follow(gestures.key(event, 100.0, 100.0) else return, 100.0)
  event.prevent_default()
}
