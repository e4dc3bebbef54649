// The first screen, which lists the exercises.
import ../../src/exercises
import ./layout { Shell }

view HomeScreen() at "/" in Shell {
  live posted = await Server.exercises.list()

  <h1>"Exercises"</h1>
  <ul class="list">
    for exercise in @posted { <li>{exercise.brief.title}</li> }
  </ul>
}
