// The first screen, which lists the exercises.
import icons { Icon }
import ../../src/account
import ../../src/exercises { Exercise }
import ./layout { Shell }
import ./moment { Ball }

view HomeScreen() at "/" in Shell {
  live posted = await Server.exercises.list()
  live is_coach = await Server.account.is_coach()

  <header>
    <h1>"Exercises"</h1>
    if @is_coach {
      <a class="button primary" href="/new-exercise"><Icon name={icons.plus}/>"Post an exercise"</a>
    }
  </header>
  <ul class="list">
    for exercise in @posted { <ExerciseRow exercise={exercise}/> }
  </ul>
}

view ExerciseRow(exercise: Exercise) {
  <li>
    <Ball outcome={exercise.brief.outcome}/>
    <div><a href="/exercises/{exercise.number}">{exercise.brief.title}</a></div>
  </li>
}
