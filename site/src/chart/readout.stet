import ../desk
import ../words
import ./lens

// A card about the report that's under the pointer.
pub view Readout(position: Size) {
  night = desk.night
  entry = night.ledger.entries[position]
  report = entry.report
  net = entry.change(:margin(lens.pair))
  standing = night.moments[night.moment_at(report.time)]
  x = lens.window.percent(lens.track.slots[position].middle()).clamp(0.0, 100.0)

  <div class="guide" class.late={x > 55.0} style.left="{x}%" aria-hidden="true">
    <div class="readout">
      <b>"{words.when(night, report.time)} · {words.entry_name(night, entry)}"</b>
      <span class="muted">
        "{night.count().districts[report.district].name} · {night.count().kinds[report.kind]} · "
        {words.many(report.ballots, "ballot", "ballots")}
      </span>
      <span>"Effect: " <Margin votes={net}/></span>
      <span>"Margin by then: " <Margin votes={standing.margin(lens.pair)}/></span>
      <span>"Outstanding: {words.known(standing.outstanding)}"</span>
    </div>
  </div>
}

view Margin(votes: Int) {
  <b class="candidate-{lens.hue(words.favored(lens.pair, votes))}">
    {words.margin(desk.night, lens.pair, votes)}
  </b>
}
