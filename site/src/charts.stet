// Pictures of how much a trainee repeats themselves.
import ../../share/trend { Score, Trend }

// A scale goes up to at least 20%, so that a little repetition looks little.
fn top_of_scale(scores: [Score]) -> Int {
  max(20, scores.map(score => trend.percent_repeated([score])).max() else 0)
}

// A column for each answer.
pub view RepeatChart(scores: [Score]) {
  live top = top_of_scale(scores)

  <ol class="chart" tabindex="0" aria-label="Repeated phrases in each answer">
    for score in scores {
      percent = trend.percent_repeated([score])
      <li data-tip="Exercise {score.exercise}: {score.repeats} of {score.phrases} phrases repeated">
        <span class="percent">"{percent}%"</span>
        <span class="column" style.height="{percent * 140 / @top}px"></span>
        <a href="/exercises/{score.exercise}" aria-label="Exercise {score.exercise}">
          "{score.exercise}"
        </a>
      </li>
    }
  </ol>
}

// The same figures, small enough for a row of a table.
pub view Sparkline(scores: [Score]) {
  live top = top_of_scale(scores)
  live points = List.filled_by(scores.size, i => {
    height = trend.percent_repeated([scores[i]]) * 28 / @top
    "{i * 96 / max(1, scores.size - 1)},{30 - height}"
  })

  <svg class="sparkline" viewBox="-2 0 100 32" width="100" height="32" aria-hidden="true">
    <polyline points={@points.join(" ")}/>
  </svg>
}

pub view Change(trend: Trend) {
  match trend.before {
    some(before) if trend.lately < before => <span class="success">"Down from {before}%"</span>
    some(before) if trend.lately > before => <span class="danger">"Up from {before}%"</span>
    some(_) => <span class="muted">"No change"</span>
    none => <span class="muted">"Too early to compare"</span>
  }
}
