// One exercise.
import calls
import icons { Icon }
import router
import widgets/dialog
import ../../src/account
import ../../src/answering
import ../../src/exercises { Exercise }
import ./layout { Shell }
import ./moment { MomentCard }
import ./trainee_turn { TraineeTurn }

view ExerciseScreen(number: Int) at "/exercises/{number}" in Shell {
  live exercise = await Server.exercises.one(number)
  live is_coach = await Server.account.is_coach()
  live sheet = await Server.answering.my_sheet()

  <title>{@exercise.brief.title}</title>
  <MomentCard exercise={@exercise}>
    if @is_coach { <CoachButtons exercise={@exercise}/> }
  </MomentCard>
  if not @is_coach { <TraineeTurn exercise={number} sheet={@sheet}/> }
}

view CoachButtons(exercise: Exercise) {
  live decision = calls.deciding_on(exercise)

  <a class="button small" href="/exercises/{exercise.number}/edit">
    <Icon name={icons.pencil}/>"Edit"
  </a>
  <button
    class="small"
    on.click={
      if await dialog.confirm("Delete this exercise?", accept: "Delete it", is_destructive: true) {
        await Server.exercises.delete(@decision.seen)
        router.replace("/")
      }
    }
  >
    <Icon name={icons.trash}/>"Delete"
  </button>
}
