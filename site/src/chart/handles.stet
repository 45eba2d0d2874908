// The two cursors as they're drawn over the chart.
import ../cursors { Cursor }
import ../desk
import ../words
import ./lens

pub view Handles(on.grab: Cursor) {
  live from = lens.x_of(cursors.stretch.from).clamp(0.0, 100.0)
  live to = lens.x_of(cursors.stretch.to).clamp(0.0, 100.0)

  <div class="stretch" style.left="{min(@from, @to)}%" style.width="{(@to - @from).abs()}%"></div>
  for cursor in Cursor.all { <Handle cursor={cursor} on.grab={on.grab(cursor)}/> }
}

view Handle(cursor: Cursor, on.grab) {
  live time = cursors.stretch.time_of(cursor)
  live x = lens.x_of(@time)

  // A cursor that's out of view waits at the edge, where it can still be reached.
  <div
    class="cursor {cursor.name}"
    class.away={not (-0.01 <= @x <= 100.01)}
    style.left="{@x.clamp(0.0, 100.0)}%"
    on.pointerdown={if event.button == 0 { on.grab() }}
  >
    <span
      class="flag"
      role="slider"
      tabindex="0"
      aria-label="Cursor {cursor.letter}"
      aria-valuemin="0"
      aria-valuemax={desk.night.moments.size - 1}
      aria-valuenow={desk.night.moment_at(@time)}
      aria-valuetext={words.when(desk.night, @time)}
      on.keydown={press_key(cursor, event)}
    >
      {cursor.letter}
    </span>
  </div>
}

fn press_key(cursor: Cursor, event: KeyEvent) {
  if event.alt or event.ctrl or event.meta { return }
  steps = match event.key {
    "ArrowLeft" | "ArrowDown" => -1
    "ArrowRight" | "ArrowUp" => 1
    "PageDown" => -10
    "PageUp" => 10
    "Home" => -desk.night.moments.size
    "End" => desk.night.moments.size
    else => return
  }

  event.prevent_default()
  cursors.step(cursor, steps)
  lens.bring_into_view(cursors.stretch.time_of(cursor))
}
