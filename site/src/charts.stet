// Pictures of how much a trainee repeats themselves.
import ../../share/trend { Score, Trend }

// What's said in place of a figure, where there was nothing to count.
pub const no_phrases = "No phrases to check"

// A scale goes up to at least 20%, so that a little repetition looks little.
fn top_of_scale(scores: [Score]) -> Int {
  max(20, scores.filter_map(score => trend.percent_repeated([score])).max() else 0)
}

fn describe(score: Score) -> Text {
  if score.phrases == 0 { return no_phrases }
  "{score.repeats} of {score.phrases} phrases repeated"
}

// A place for each answer, with a column if it has any phrases.
pub view RepeatChart(scores: [Score]) {
  live top = top_of_scale(scores)

  <ol class="chart" tabindex="0" aria-label="Repeated phrases in each answer">
    for score in scores {
      <li data-tip="Exercise {score.exercise}: {describe(score)}">
        if trend.percent_repeated([score]) is some(percent) {
          <span class="percent">"{percent}%"</span>
          <span class="column" style.height="{percent * 140 / @top}px"></span>
        }
        <a href="/exercises/{score.exercise}" aria-label="Exercise {score.exercise}">
          "{score.exercise}"
        </a>
      </li>
    }
  </ol>
}

// The same figures, small enough for a row of a table.
pub view Sparkline(scores: [Score]) {
  live top = top_of_scale(scores)
  live points = List
    .filled_by(scores.size, i => {
      trend.percent_repeated([scores[i]])
        .map(percent => (i * 96 / max(1, scores.size - 1), 30 - percent * 28 / @top))
    })
    .filter_map(point => point)

  <svg class="sparkline" viewBox="-2 0 100 32" width="100" height="32" aria-hidden="true">
    <polyline points={@points.map(((x, y)) => "{x},{y}").join(" ")}/>
    // A line through one point draws nothing.
    if @points is [(x, y)] { <circle cx="{x}" cy="{y}" r="1"/> }
  </svg>
}

pub view Change(trend: Trend) {
  lately = trend.lately else return

  match trend.before {
    some(before) if lately < before => <span class="success">"Down from {before}%"</span>
    some(before) if lately > before => <span class="danger">"Up from {before}%"</span>
    some(_) => <span class="muted">"No change"</span>
    none if trend.is_early => <span class="muted">"Too early to compare"</span>
    none => <span class="muted">"Nothing to compare with"</span>
  }
}
