// The first screen, which lists the exercises and what's left to do on them.
import icons { Icon }
import widgets/relative_time { RelativeTime }
import ../../src/exercises { Exercise }
import ../../src/home { CoachHome, Feedback, Stage, TraineeHome, Turnout }
import ./layout { Shell }
import ./moment { Ball, MomentCard }
import ./term_requests { WaitingRequests }
import ./trainee_turn { ComingBars, NextLink }

view HomeScreen() at "/" in Shell {
  live overview = await Server.home.overview()
  live up_next = await Server.home.up_next()

  match @overview {
    :trainee(mine) => <ForTrainee mine={mine} up_next={@up_next}/>
    :coach(course) => <ForCoach course={course}/>
  }
}

view ForTrainee(mine: TraineeHome, up_next: home.Assignment?) {
  live sent = mine.assignments.count(it => it.stage is :sent(_))

  if up_next is some(next) {
    <MomentCard exercise={next.exercise}><NextLink next={next}/></MomentCard>
  } else {
    <header>
      <hgroup>
        <h1>
          {if mine.assignments.is_empty() { "Play hasn't started" } else { "That's stumps" }}
        </h1>
        <p>"There's nothing to answer. Your coach's next exercise will appear here."</p>
      </hgroup>
    </header>
  }
  <div class="with-aside">
    <div class="card stack">
      <div class="row">
        <h2>"Your exercises"</h2>
        <span class="muted end">"{@sent} of {mine.assignments.size} answered"</span>
      </div>
      if mine.assignments.is_empty() { <p class="empty">"None have been posted yet."</p> }
      <ul class="list exercises">
        for it in mine.assignments key it.exercise.number {
          <ExerciseRow exercise={it.exercise}><StageBadge stage={it.stage}/></ExerciseRow>
        }
      </ul>
    </div>
    <div class="stack">
      <ComingBars/>
      if not mine.latest_feedback.is_empty() { <LatestFeedback latest={mine.latest_feedback}/> }
    </div>
  </div>
}

view StageBadge(stage: Stage) {
  match stage {
    :to_do => <span class="badge">"To do"</span>
    :open => <span class="badge warning">"Open"</span>
    :sent(0) => <span class="badge success">"Sent"</span>
    :sent(comments) => <span class="badge success">
      {comments.with_noun("comment", "comments")}
    </span>
  }
}

view LatestFeedback(latest: [Feedback]) {
  <aside class="card stack">
    <h2>"From your coach"</h2>
    for feedback in latest {
      <div class="feedback">
        <p dir="auto">{feedback.text}</p>
        <small class="muted">
          <bdi>{feedback.author}</bdi>
          " on "
          <a href="/exercises/{feedback.exercise}">"exercise {feedback.exercise}"</a> ", "
          <RelativeTime at={feedback.written_at} is_past={true}/>
        </small>
      </div>
    }
  </aside>
}

view ForCoach(course: CoachHome) {
  <header>
    <h1>"Exercises"</h1>
    <a class="button primary" href="/new-exercise"><Icon name={icons.plus}/>"Post an exercise"</a>
  </header>
  <div class="with-aside">
    <div class="card">
      if course.turnouts.is_empty() {
        <p class="empty">
          "Post a moment from a match, and your trainees will call it. Barring starts with their third answer."
        </p>
      }
      <ul class="list exercises">
        for it in course.turnouts key it.exercise.number {
          <ExerciseRow exercise={it.exercise}>
            <span class="badge">{it.answers.with_noun("answer", "answers")}</span>
          </ExerciseRow>
        }
      </ul>
    </div>
    <div class="stack">
      <WaitingRequests/>
      <ToCommentOn
        waiting={course.turnouts.filter(it => not it.uncommented.is_empty()).reversed()}
      />
    </div>
  </div>
}

view ToCommentOn(waiting: [Turnout]) {
  <aside class="card stack">
    <h2>"Waiting for a comment"</h2>
    if waiting.is_empty() { <p class="muted">"No answers are waiting."</p> }
    <ul class="list waiting">
      for it in waiting key it.exercise.number {
        <li>
          <div>
            <a href="/exercises/{it.exercise.number}">"Exercise {it.exercise.number}"</a>
            <small>
              for i, name in it.uncommented key i {
                if i > 0 { ", " }
                <bdi>{name}</bdi>
              }
            </small>
          </div>
          <span class="badge warning">{it.uncommented.size}</span>
        </li>
      }
    </ul>
  </aside>
}

view ExerciseRow(exercise: Exercise, children: view()) {
  <li>
    <Ball outcome={exercise.brief.outcome}/>
    <div>
      <a href="/exercises/{exercise.number}"><bdi>{exercise.brief.title}</bdi></a>
      <small>
        "Exercise {exercise.number}"
        if not exercise.brief.situation.is_blank() { " · " <bdi>{exercise.brief.situation}</bdi> }
      </small>
    </div>
    children()
  </li>
}
