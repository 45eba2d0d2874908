import ../chart/lens
import ../desk
import ../words
import ./verdict { verdict_on }

// The headline, and each candidate's votes after the latest report.
pub view Summary() {
  live verdict = verdict_on(desk.night)
  live votes = desk.night.closing().votes
  live ranked = List.filled_by(@votes.size, i => i).sorted_by(i => -@votes[i])

  <section class="summary" aria-label="Result">
    <div class="verdict">
      <p class="contest">
        {desk.title}
        if desk.story is not none { <span class="badge">"Invented"</span> }
      </p>
      <h1>{@verdict.headline}</h1>
      <p class="detail">{@verdict.detail}</p>
    </div>
    <dl class="totals">
      for candidate in @ranked {
        <div class="candidate-{lens.hue(candidate)}">
          <dt>{words.name(desk.night, candidate)}</dt>
          <dd>{@votes[candidate].with_commas()}</dd>
          <dd class="share">{share(@votes[candidate], @votes.sum())}</dd>
        </div>
      }
    </dl>
  </section>
}

fn share(votes: Int, all: Int) -> Text {
  if all == 0 { "–" } else { "{(100.0 * F64(votes) / F64(all)).to_fixed(1)}%" }
}
