// How a moment of a match is shown.
import ../../share/brief { Outcome }
import ../../src/exercises { Exercise }

// A ball as it appears in a broadcast's summary of the over.
pub view Ball(outcome: Outcome) {
  <span class="ball {outcome.name}" role="img" aria-label={outcome.label}>{outcome.mark}</span>
}

pub view MomentCard(exercise: Exercise, children: view()) {
  live brief = exercise.brief

  <div class="moment">
    <div class="heading">
      <Ball outcome={@brief.outcome}/>
      <hgroup>
        <p>"Exercise {exercise.number}"</p>
        <h1 dir="auto">{@brief.title}</h1>
      </hgroup>
    </div>
    <p class="description" dir="auto">{@brief.description}</p>
    <div class="row">
      if not @brief.situation.is_blank() { <p class="situation" dir="auto">{@brief.situation}</p> }
      <div class="row end">children()</div>
    </div>
  </div>
}
