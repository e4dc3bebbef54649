// The screens on which a coach posts an exercise or corrects one.
import editing { Draft }
import router
import ../../share/brief { Brief, Outcome }
import ../../src/exercises
import ./layout { Field, Shell }

view NewExercise() at "/new-exercise" in Shell {
  live number = await Server.exercises.next_number()
  var draft = Draft<Brief>.blank()

  <title>"Post an exercise"</title>
  <h1 class="form-width">"Post exercise {@number}"</h1>
  <form
    class="card form-width"
    edits={edit @draft}
    key={1}
    on.submit={
      posted = await Server.exercises.post(form)
      router.push("/exercises/{posted}")
    }
  >
    <BriefFields brief={edit @draft}/>
    <footer>
      <button type="button" on.click={router.push("/")}>"Cancel"</button>
      <button class="primary">"Post"</button>
    </footer>
  </form>
}

view EditExercise(number: Int) at "/exercises/{number}/edit" in Shell {
  live brief = await Server.exercises.brief_to_edit(number)
  var draft = Draft.of(@brief)

  <title>"Edit exercise {number}"</title>
  <h1 class="form-width">"Edit exercise {number}"</h1>
  <form
    class="card form-width"
    edits={edit @draft}
    key={number}
    on.submit={
      await Server.exercises.update(number, form)
      router.push("/exercises/{number}")
    }
  >
    <BriefFields brief={edit @draft}/>
    <footer>
      <button type="button" on.click={router.push("/exercises/{number}")}>"Cancel"</button>
      <button class="primary">"Save"</button>
    </footer>
  </form>
}

view BriefFields(edit brief: Draft<Brief>) {
  <Field
    label="Title"
    value={edit @brief.title}
    placeholder="Yorker to win it"
    dir="auto"
    required
    autofocus
  />
  <div>
    <label>
      "What happens"
      <textarea
        rows="4"
        value={edit @brief.description}
        placeholder="Give the bare facts, and leave the color to the trainees."
        dir="auto"
        required
      ></textarea>
    </label>
  </div>
  <label>
    "Outcome"
    <select value={edit @brief.outcome}>
      for outcome in Outcome.all { <option value={outcome.name}>{outcome.label}</option> }
    </select>
  </label>
  <Field
    label="Match situation (optional)"
    value={edit @brief.situation}
    placeholder="19.6 overs · 171 for 9 · 2 to win"
    dir="auto"
  />
}
