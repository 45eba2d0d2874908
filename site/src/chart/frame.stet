// The part of the chart that takes drags, pinches, the wheel and the keys.
import extra/gestures { Motion }
import ../cursors { Cursor, Stretch }
import ../desk
import ../rules/count { Time }
import ./drawing { AxisLabels, BatchLane, LeaderLane, MarginPlot }
import ./handles { Handles }
import ./lens
import ./readout { Readout }

// A drag that moves one cursor, while the other stays at `anchor`.
data Drag { anchor: Time, began_with: Stretch }

// What a press landed on, which its element notes before the frame hears of it.
type Target = plot | batches | handle(Cursor)

var pointers = gestures.Pointers.new()
var next_target = Target.plot
var target = Target.plot
var drag: Drag? = none
var hovered_x: F64? = none

pub view Frame() {
  <div
    class="frame"
    id="frame"
    tabindex="0"
    role="group"
    aria-label="Timeline. Plus and minus zoom it, and the arrow keys move along it."
    on.pointerdown={press(event)}
    on.pointermove={move(event)}
    on.pointerup={lift(event)}
    on.pointercancel={cancel(event)}
    on.pointerleave={@hovered_x = none}
    on.wheel={turn_wheel(event)}
    on.keydown={press_key(event)}
  >
    <MarginPlot/>
    <LeaderLane/>
    <div class="pickable" on.pointerdown={@next_target = :batches}><BatchLane/></div>
    <AxisLabels/>
    <Handles on.grab={@next_target = :handle(value)}/>
    if @hovered_x is some(x) and lens.entry_near(x) is some(entry) { <Readout position={entry}/> }
  </div>
}

fn percent_across(event: PointerEvent) -> F64 { (100.0 * event.x / event.width).clamp(0.0, 100.0) }

fn press(event: PointerEvent) {
  @target = replace(edit @next_target, :plot)
  if event.button != 0 { return }
  @pointers.press(event)
  @hovered_x = none
  @drag = if @pointers.count() > 1 { none } else { drag_for(event) }
}

// The whole night has nowhere to pan to, so there a mouse's drag marks out a stretch instead.
fn drag_for(event: PointerEvent) -> Drag? {
  anchor = match @target {
    :handle(:first) => cursors.stretch.to
    :handle(:second) => cursors.stretch.from
    _ if event.shift or not (lens.is_zoomed or event.touch) => lens.time_near(percent_across(event))
    else => return none
  }

  Drag { anchor, began_with: cursors.stretch }
}

fn move(event: PointerEvent) {
  if @pointers.count() == 0 and not event.touch { @hovered_x = percent_across(event) }
  motion = @pointers.move(event) else return
  if @drag is some(drag) {
    cursors.place(drag.anchor, lens.time_near(percent_across(event)))
  } else {
    follow(motion, event.width)
  }
}

fn lift(event: PointerEvent) {
  @drag = none
  if not @pointers.lift(event) { return }
  x = percent_across(event)
  match @target {
    :plot => cursors.move(nearer_cursor(x), lens.time_near(x))
    :batches => if lens.entry_near(x) is some(entry) {
      cursors.surround(desk.night.ledger.entries[entry].report.time)
    }
    :handle(_) => {}
  }
}

fn nearer_cursor(x: F64) -> Cursor {
  if x < (lens.x_of(cursors.stretch.from) + lens.x_of(cursors.stretch.to)) / 2.0 {
    :first
  } else {
    :second
  }
}

// The browser has taken the touch for scrolling, so it wasn't meant for a cursor.
fn cancel(event: PointerEvent) {
  @pointers.cancel(event)
  if @drag.take() is some(drag) { cursors.place(drag.began_with.from, drag.began_with.to) }
}

fn follow(motion: Motion, width: F64) {
  lens.follow(100.0 * (motion.x - motion.dx) / width, 100.0 * motion.x / width, motion.scale)
}

fn turn_wheel(event: PointerEvent) {
  is_sideways = event.dx.abs() > event.dy.abs() or event.shift
  motion = gestures.wheel(event, always_zooms: not is_sideways)

  // With nothing left to zoom out of, the wheel goes back to scrolling the page.
  if not lens.is_zoomed and motion.scale <= 1.0 and not event.ctrl { return }
  event.prevent_default()
  follow(motion, event.width)
}

fn press_key(event: KeyEvent) {
  if event.key is "ArrowUp" | "ArrowDown" { return }
  follow(gestures.key(event, 100.0, 100.0) else return, 100.0)
  event.prevent_default()
}
