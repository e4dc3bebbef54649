// Pictures of how much a trainee repeats themselves.
import ../../share/trend { Score, Trend }

// A column for each answer. The scale goes up to at least 20%, so that a little looks little.
pub view RepeatChart(scores: [Score]) {
  live top = max(20, scores.map(score => trend.percent_repeated([score])).max() else 0)

  <ol class="chart" tabindex="0" aria-label="Repeated phrases in each answer">
    for score in scores {
      percent = trend.percent_repeated([score])
      <li title="Exercise {score.exercise}: {score.repeats} of {score.phrases} phrases repeated">
        <span class="percent">"{percent}%"</span>
        <span class="column" style.height="{percent * 140 / @top}px"></span>
        <a href="/exercises/{score.exercise}" aria-label="Exercise {score.exercise}">
          "{score.exercise}"
        </a>
      </li>
    }
  </ol>
}

pub view Change(trend: Trend) {
  match trend.before {
    some(before) if trend.lately < before => <span class="success">"Down from {before}%"</span>
    some(before) if trend.lately > before => <span class="danger">"Up from {before}%"</span>
    some(_) => <span class="muted">"No change"</span>
    none => <span class="muted">"Too early to compare"</span>
  }
}
