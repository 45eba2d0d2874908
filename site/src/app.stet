import icons { Icon }
import widgets/menus
import widgets/toasts
import widgets/tooltips
import ./chart/chart { Chart }
import ./desk
import ./invented/stories { Story }
import ./panels/districts { Districts }
import ./panels/reports { Reports }
import ./panels/standings { Standings }
import ./panels/summary { Summary }
import ./panels/turns { Turns }
import ./panels/why { Why }

view Page() {
  <div class="page">
    <header class="masthead">
      <span class="brand"><Icon name={icons.moon_star}/>"Count Night"</span>
      <CountMenu/>
    </header>
    <main>
      <Summary/>
      <Turns/>
      <div class="board">
        <Chart/>
        <Why/>
      </div>
      <div class="details">
        <Standings/>
        <Districts/>
      </div>
      <Reports key={desk.source}/>
    </main>
    <toasts.ToastList/>
    <tooltips.Tooltips/>
  </div>
}

view CountMenu() {
  <menus.Menu>
    view label() { "Open" <Icon name={icons.chevron_down}/> }
    if desk.has_own {
      <menus.RadioItem checked={desk.story is none} on.click={desk.open(none)}>
        "My count"
      </menus.RadioItem>
    }
    for story in Story.all {
      <menus.RadioItem
        checked={desk.story == story}
        aria-label={story.title}
        on.click={desk.open(story)}
      >
        <span class="story">{story.title} <small>"Invented. {story.teaser}."</small></span>
      </menus.RadioItem>
    }
  </menus.Menu>
}
