import icons { Icon }
import widgets/dialog
import widgets/menus
import widgets/toasts
import widgets/tooltips
import ./chart/chart { Chart }
import ./desk
import ./editor/draft
import ./editor/editor { Editor }
import ./invented/stories { Story }
import ./panels/districts { Districts }
import ./panels/reports { Reports }
import ./panels/standings { Standings }
import ./panels/summary { Summary }
import ./panels/turns { Turns }
import ./panels/why { Why }

view Page() {
  <div class="page">
    <header class="masthead">
      <span class="brand"><Icon name={icons.moon_star}/>"Count Night"</span>
      <CountMenu/>
      <button class="primary" on.click={draft.open()}>
        if desk.has_own { "Edit my count" } else { "Paste a count" }
      </button>
    </header>
    <main>
      if desk.is_own_flawed {
        <div class="alert warning">
          <p>"Your saved count has lines to mend, so this is an invented one."</p>
          <button class="small" on.click={draft.open()}>"Mend my count"</button>
        </div>
      }
      <Summary/>
      <Turns/>
      <div class="board">
        <Chart/>
        <Why/>
      </div>
      <div class="details">
        <Standings/>
        <Districts/>
      </div>
      <Reports key={desk.source}/>
    </main>
    <footer class="rules">
      "Totals are the batches reported by each moment, with a correction in place of its original from "
      "its own time on. A lead is beyond reach only while it exceeds all the ballots still expected, so "
      "a call is only as good as the districts' estimates, and isn't a certified result."
    </footer>
    if draft.is_open { <Editor/> }
    <dialog.ConfirmDialog/>
    <toasts.ToastList/>
    <tooltips.Tooltips/>
  </div>
}

view CountMenu() {
  <menus.Menu>
    view label() { "Open" <Icon name={icons.chevron_down}/> }
    if desk.has_own {
      <menus.RadioItem checked={desk.story is none} on.click={desk.open(none)}>
        "My count"
      </menus.RadioItem>
    }
    for story in Story.all {
      <menus.RadioItem
        checked={desk.story == story}
        aria-label={story.title}
        on.click={desk.open(story)}
      >
        <span class="story">{story.title} <small>"Invented. {story.teaser}."</small></span>
      </menus.RadioItem>
    }
  </menus.Menu>
}
