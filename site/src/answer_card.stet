// A sent answer, with the phrases that its trainee had used before.
import widgets/relative_time { RelativeTime }
import ../../share/direction
import ../../src/reading { Reading }
import ./charts { no_phrases }
import ./comment_thread { CommentThread }
import ./wording { MarkedText }

// `children` is its heading.
pub view AnswerCard(answer: Reading, is_coach: Bool, children: view()) {
  <article class="card answer">
    <div class="row byline">
      children()
      <small class="muted end"><RelativeTime at={answer.sent_at} is_past={true}/></small>
    </div>
    <blockquote dir={direction.of(answer.text).name}>
      <MarkedText text={answer.text} marked={answer.repeats}/>
    </blockquote>
    <Scoring answer={answer}/>
    <CommentThread answer={answer} is_coach={is_coach}/>
  </article>
}

view Scoring(answer: Reading) {
  <div class="row scoring">
    if answer.phrase_count == 0 {
      <span class="badge">{no_phrases}</span>
    } else if answer.repeats.is_empty() {
      <span class="badge success">"No repeats"</span>
    } else {
      <span class="badge warning">
        "{answer.repeats.size} of {answer.phrase_count.with_noun("phrase", "phrases")} repeated"
      </span>
    }
    if not answer.barred.is_empty() {
      <small class="muted">"Avoided"</small>
      for bar in answer.barred {
        <s dir={direction.of(bar.wording).name}>{bar.wording}</s>
      }
    }
  </div>
}
