import icons { Icon }
import ../chapters { Chapter }
import ../chart/lens
import ../cursors
import ../desk
import ../words

// A button for each turning point, which puts the cursors around it and zooms in.
pub view Turns() {
  <section class="turns" aria-label="Turning points">
    <h2>"Turning points"</h2>
    if desk.chapters.is_empty() {
      <p class="muted">"The lead never changed hands, and was never called."</p>
    }
    for i, chapter in desk.chapters key i { <TurnButton chapter={chapter}/> }
  </section>
}

view TurnButton(chapter: Chapter) {
  (who, icon, deed) = match chapter.event {
    :takes_lead(who) => (who, icons.arrow_up_down, "takes the lead")
    :out_of_reach(who) => (who, icons.flag, "beyond reach")
    :call_withdrawn(who) => (who, icons.flag_off, "no longer beyond reach")
  }

  <button
    class="small candidate-{lens.hue(who)}"
    aria-pressed={cursors.stretch.from == chapter.from and cursors.stretch.to == chapter.to}
    on.click={open(chapter)}
  >
    <Icon name={icon}/>
    <span><b>{words.when(desk.night, chapter.to)}</b>" {words.name(desk.night, who)} {deed}"</span>
  </button>
}

fn open(chapter: Chapter) {
  cursors.place(chapter.from, chapter.to)
  lens.show(chapter.rivals, chapter.from, chapter.to)
}
