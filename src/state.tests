// These tests break each rule on purpose. The mutations never do, so nothing else would notice if
// one were weakened or removed.

const trainee = Role.trainee.rank()
const coach = Role.coach.rank()

fn sample_exercise() -> Exercise {
  brief = Brief { title: "Cover drive", outcome: :four, situation: "", description: "Four runs." }
  Exercise { brief, posted_at: Moment.epoch() }
}

fn sample_state() -> State {
  var sample = State {}
  for number in 1..=3 { sample.exercises.insert(number, sample_exercise()) }
  sample
}

// Returns whether the rules let this user make this edit to the sample.
fn is_allowed(user_id: Str, role: Int, make_edit: fn(edit State)) -> Bool {
  before = sample_state()
  var after = copy before, tx = saved_state.fake_tx(user_id, Moment.epoch(), role)
  make_edit(edit after)
  saved_state.run_rules(before, after, edit tx)
  tx.broken_rule is none
}

test "only a coach can set someone else's name" {
  expect is_allowed("asha", trainee, db => db.names.put("asha", "Asha"))
  expect not is_allowed("ben", trainee, db => db.names.put("asha", "Asha"))
  expect is_allowed("kim", coach, db => db.names.put("asha", "Asha"))
}

test "only a coach can change the exercises" {
  expect is_allowed("kim", coach, db => db.exercises.put(4, sample_exercise()))
  expect not is_allowed("asha", trainee, db => db.exercises.put(4, sample_exercise()))
  expect not is_allowed("asha", trainee, db => db.exercises.remove(3))
}
