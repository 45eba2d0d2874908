// The panel beside the chart, which says why the margin moved between the two cursors.
import icons { Icon }
import widgets/toasts
import ../chart/lens
import ../clock
import ../cursors { Cursor }
import ../desk
import ../rules/swing { swing_between }
import ../words
import ./explanation { explain, toward }
import ./split { Split }

live moved = swing_between(desk.night.ledger, lens.pair, cursors.stretch.from, cursors.stretch.to)
live sentences = explain(desk.night, lens.pair, cursors.stretch.from, cursors.stretch.to)

pub view Why() {
  <section class="why panel" aria-label="The swing between the cursors">
    <div class="times">
      for cursor in Cursor.all { <TimeField cursor={cursor}/> }
      <button class="small ghost" aria-label="Copy the explanation" on.click={copy_explanation()}>
        <Icon name={icons.clipboard}/><span class="wide-only">"Copy"</span>
      </button>
    </div>
    <h2 class="candidate-{lens.hue(words.favored(lens.pair, @moved.net()))}">
      if @moved.net() == 0 { "No swing" } else { {toward(desk.night, lens.pair, @moved.net())} }
    </h2>
    <p class="explanation">{@sentences.join(" ")}</p>
    <Split swing={@moved} key={desk.source}/>
    <p class="key">
      "+ is toward {words.name(desk.night, lens.pair.upper)}, and − is toward {words.name(desk.night, lens.pair.lower)}."
    </p>
  </section>
}

view TimeField(cursor: Cursor) {
  live time = cursors.stretch.time_of(cursor)

  <label>
    <span class="letter">{cursor.letter}</span>
    if words.is_long(desk.night) { <span>{clock.day_of(@time)}</span> }
    <input
      aria-label="Time of cursor {cursor.letter}"
      value={clock.time_of_day(@time)}
      on.change={type_time(cursor, value)}
    />
  </label>
}

fn type_time(cursor: Cursor, text: Str) {
  if clock.read_time_of_day(text) is some(seconds) {
    cursors.move_to_time_of_day(cursor, seconds)
    lens.bring_into_view(cursors.stretch.time_of(cursor))
  } else {
    toasts.show("Write a time such as 03:00 or 9:30 pm.", kind: :warning)
  }
}

action copy_explanation() {
  skip if running

  label = if desk.story is none { desk.title } else { "{desk.title} (an invented count)" }
  if await Clipboard.write("{label}: {@sentences.join(" ")}") {
    toasts.show("The explanation was copied.", kind: :success)
  } else {
    toasts.show("This browser wouldn't copy it.", kind: :error)
  }
}
