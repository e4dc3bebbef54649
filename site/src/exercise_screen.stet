// One exercise. A trainee answers it here, and a coach reads everyone's answers.
import avatar { Avatar }
import calls
import icons { Icon }
import router
import widgets/dialog
import ../../src/account
import ../../src/answering
import ../../src/exercises { Exercise }
import ../../src/home
import ../../src/reading { Reading }
import ./answer_card { AnswerCard }
import ./layout { Shell }
import ./moment { MomentCard }
import ./trainee_turn { ComingBars, NextLink, TraineeTurn }

view ExerciseScreen(number: Int) at "/exercises/{number}" in Shell {
  live exercise = await Server.exercises.one(number)
  live is_coach = await Server.account.is_coach()
  live sheet = await Server.answering.my_sheet()
  live answers = await Server.reading.answers_to(number)
  live up_next = await Server.home.up_next()

  <title>{@exercise.brief.title}</title>
  <MomentCard exercise={@exercise}>
    if @is_coach {
      <CoachButtons exercise={@exercise} may_delete={@answers.is_empty()}/>
    }
  </MomentCard>
  if @is_coach {
    <EveryAnswer answers={@answers}/>
  } else if @answers.first() is some(answer) {
    <div class="with-aside">
      <AnswerCard answer={answer} is_coach={false}><h2>"Your answer"</h2></AnswerCard>
      <div class="stack">
        <ComingBars/>
        if @up_next is some(next) { <NextLink next={next}/> }
      </div>
    </div>
  } else {
    <TraineeTurn exercise={number} sheet={@sheet}/>
  }
}

view EveryAnswer(answers: [Reading]) {
  if answers.is_empty() {
    <p class="empty">"Nobody has answered yet."</p>
  } else {
    <h2>{answers.size.with_noun("answer", "answers")}</h2>
    <div class="stack">
      for answer in answers key answer.trainee_id {
        <AnswerCard answer={answer} is_coach={true}>
          <Avatar name={answer.trainee_name}/>
          <a href="/trainees/{answer.trainee_id}"><bdi>{answer.trainee_name}</bdi></a>
        </AnswerCard>
      }
    </div>
  }
}

view CoachButtons(exercise: Exercise, may_delete: Bool) {
  live decision = calls.deciding_on(exercise)

  action delete() {
    skip if running

    if await dialog.confirm("Delete this exercise?", accept: "Delete it", is_destructive: true) {
      await Server.exercises.delete(@decision.seen)
      router.replace("/")
    }
  }

  <a class="button small" href="/exercises/{exercise.number}/edit">
    <Icon name={icons.pencil}/>"Edit"
  </a>
  if may_delete {
    <button class="small" on.click={delete()}><Icon name={icons.trash}/>"Delete"</button>
  }
}
