// The first screen, which lists the exercises.
import ../../src/exercises
import ./layout { Layout }

view HomeScreen() at "/" in Layout {
  live posted = await Server.exercises.list()

  <h1>"Exercises"</h1>
  <ul class="list">
    for exercise in @posted { <li>{exercise.brief.title}</li> }
  </ul>
  <button on.click={Server.sign_out("/")}>"Sign out"</button>
}
