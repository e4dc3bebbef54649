// One trainee's habits over the course, as they see them and as a coach does.
import widgets/tabs
import ../../share/trend
import ../../src/account
import ../../src/progress { Report }
import ./answer_card { AnswerCard }
import ./charts { Change, RepeatChart, no_phrases }
import ./habit_table { HabitTable }
import ./layout { Shell }
import ./moment { Ball }

view MyHabits() at "/habits" in Shell {
  live report = await Server.progress.mine()

  <title>"Your habits"</title>
  <header>
    <hgroup><h1>"Your habits"</h1><p>"Only you and the coaches can see these."</p></hgroup>
  </header>
  <ReportTabs report={@report} is_coach={false}/>
}

view TraineeHabits(trainee_id: Text) at "/trainees/{trainee_id}" in Shell {
  live report = await Server.progress.of_trainee(trainee_id)
  live is_coach = await Server.account.is_coach()

  <title>{@report.trainee.name}</title>
  <header>
    <hgroup>
      <h1><bdi>{@report.trainee.name}</bdi></h1>
      if not @report.trainee.language.is_blank() {
        <p>"Broadcasts in " <bdi>{@report.trainee.language}</bdi></p>
      }
    </hgroup>
  </header>
  <ReportTabs report={@report} is_coach={@is_coach}/>
}

table Tab | label: Str {
  phrases | "Phrases"
  answers | "Answers"
}

view ReportTabs(report: Report, is_coach: Bool) {
  var tab = Tab.phrases

  if report.answers.is_empty() {
    <p class="empty">"There are no answers yet. Habits start to show after two."</p>
    return
  }
  <Figures report={report}/>
  <tabs.Tabs
    id="report"
    aria-label="Report"
    items={Tab.all}
    selected={@tab}
    on.select={@tab = value}
  >
    view label(choice) { {choice.label} }
  </tabs.Tabs>
  <tabs.Panel id="report" class="stack">
    match @tab {
      :phrases => <HabitTable report={report} is_coach={is_coach}/>
      :answers => <Answers report={report} is_coach={is_coach}/>
    }
  </tabs.Panel>
}

view Figures(report: Report) {
  <div class="with-aside figures">
    <div class="card stack">
      <hgroup>
        <h2>"Repeats in each exercise"</h2>
        <p>
          "The share of an answer's phrases that were in an earlier one, leaving out cricket terms."
        </p>
      </hgroup>
      <RepeatChart scores={report.scores}/>
    </div>
    <dl class="card">
      <div><dt>"Answers"</dt><dd>"{report.answers.size}"</dd></div>
      <div><dt>"Habits"</dt><dd>"{report.habits.size}"</dd></div>
      if trend.of(report.scores) is some(recent) {
        <div>
          <dt>"Repeats lately" <Change trend={recent}/></dt>
          if recent.lately is some(percent) {
            <dd>"{percent}%"</dd>
          } else {
            <dd class="no-figure">{no_phrases}</dd>
          }
        </div>
      }
    </dl>
  </div>
}

view Answers(report: Report, is_coach: Bool) {
  for answer in report.answers.reversed() key answer.exercise.number {
    exercise = answer.exercise
    <AnswerCard answer={answer} is_coach={is_coach}>
      <Ball outcome={exercise.brief.outcome}/>
      <a href="/exercises/{exercise.number}">
        "{exercise.number}. " <bdi>{exercise.brief.title}</bdi>
      </a>
    </AnswerCard>
  }
}
