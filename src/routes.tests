// Takes two trainees and their coach through generated steps, on the real server and on a plain
// model. This covers what the proofs leave out: that each screen is sent the figures that they're
// about.
import random
import server/scenarios { TestClient, kill, start }
import ./helpers { coach_with_exercises, joined, sending }
import ./main { play }
import ./model
import ./usage

// Runs of these few words are full of repeats and ties.
const vocabulary: [Str] = ["what", "a", "shot"]

// That's enough for most trainees to send more answers than a trend looks back over.
const steps = 200
const exercise_count = 14

// `open` is the exercise that's open, with its list. `sent` is each answer's exercise, its words in
// lower case, and the list that it avoided. `wordings` has each run of words as they first typed
// it.
data Trainee {
  name: Text,
  client: TestClient,
  open: (Int, List<(Text, Int)>)? = none,
  sent: List<(Int, Text, List<(Text, Int)>)> = [],
  wordings: Map<Text, Text> = Map(),
}

// A sent answer, in the order of the whole course.
data Line { name: Text, exercise: Int, plain: Text }

fn Trainee.answers(self) -> List<Text> { @sent.map(it => it.1) }

fn Trainee.list(self, terms: [Text]) -> List<(Text, Int)> { model.list(@answers(), terms) }

fn phrases_of(barred: [(Text, Int)]) -> List<Text> { barred.flat_map(it => model.runs_in(it.0, 3)) }

// Each answer's exercise, repeats and phrases.
fn Trainee.scores(self, terms: [Text]) -> List<(Int, Int, Int)> {
  exempt = model.exempt_phrases(@answers(), terms)
  List.filled_by(@sent.size, i => {
    said = Set.of(model.runs_in(@sent[i].1, 3)).keys()
    earlier = @sent[..i].flat_map(it => model.runs_in(it.1, 3))
    (@sent[i].0, said.count(phrase => earlier.has(phrase) and not exempt.has(phrase)), said.size)
  })
}

fn Trainee.lately(self, terms: [Text]) -> Int? {
  if @sent.size < 2 { return none }
  scores = @scores(terms)
  recent = scores[max(1, scores.size - 3)..]
  if recent.all(it => it.2 == 0) { return none }
  (100.0 * F64(recent.sum(it => it.1)) / F64(recent.sum(it => it.2))).round().to_int()
}

fn some_words(edit chance: random.Rng) -> List<Text> {
  List.filled_by(1 + chance.below(12), _ => {
    word = vocabulary[chance.below(vocabulary.size)]
    if chance.below(2) == 0 { word.upper_ascii() } else { "{word}" }
  })
}

fn Trainee.try_to_open(edit self, exercise: Int, terms: [Text]) {
  is_free = not @sent.any(it => it.0 == exercise) and (@open is none or @open?.0 == exercise)
  expect (@client.post_call(Server.answering.open(exercise)).status() == 200) == is_free
  if is_free and @open is none { @open = (exercise, @list(terms)) }
}

fn Trainee.put_back(edit self) {
  (exercise, _) = @open.take() else return
  @client.send(Server.answering.put_back(exercise))
}

fn Trainee.try_to_send(edit self, words: [Text], edit course: List<Line>) {
  (exercise, barred) = copy @open else return
  sheet = @client.send(Server.answering.my_sheet()) else panic("the model has one open")
  plain = words.join(" ").lower_ascii()
  is_fair = not phrases_of(barred).any(phrase => model.has(plain, phrase))
  text = "{words[0]}, {words[1..].join(" ")}!"
  expect (@client.post_call(sending(sheet, text)).status() == 200) == is_fair
  if not is_fair { return }
  @sent.push((exercise, plain, barred))
  course.push(Line { name: @name, exercise, plain })
  @open = none
  for size in 3..=words.size {
    for i, run in model.runs_in(words.join(" "), size) {
      _ = @wordings.get_or_insert(
        run.lower_ascii(),
        if i == 0 { run.replace_first(" ", ", ") } else { run },
      )
    }
  }
}

fn Trainee.check_rows(self, rows: [progress.Habit], barred: [(Text, Int)], exempt: Set<Text>) {
  for row in rows {
    own = model.runs_in(row.run, 3)
    expect row.wording == @wordings[row.run]
    expect (row.standing is :exempt | :exempt_soon) == own.all(phrase => exempt.has(phrase))
    expect (row.standing is :barred | :exempt_soon) == phrases_of(barred).any(it => own.has(it))
    for i, (_, answer, avoided) in @sent {
      expect (row.uses[i] is :said) == model.has(answer, row.run)
      expect (row.uses[i] is :barred) == phrases_of(avoided).any(it => own.has(it))
    }
  }
}

fn Trainee.check_screens(self, coach: TestClient, terms: [Text]) {
  (fresh, exempt) = (@list(terms), model.exempt_phrases(@answers(), terms))
  (barred, expected) = (@client.send(Server.answering.my_next_barred()), @open?.1 else fresh)
  expect barred.map(bar => (bar.run, bar.count)) == expected
  expect @client.send(Server.answering.my_freed())
    == phrases_of(expected).filter(phrase => exempt.has(phrase))
  report = @client.send(Server.progress.mine())
  for bar in barred + report.answers.flat_map(answer => answer.barred) {
    expect bar.wording == @wordings[bar.run]
  }

  expect report.habits.map(row => (row.run, row.count)) == model.habits(@answers(), terms)
  @check_rows(report.habits, expected, exempt)
  scores = report.scores
  expect scores.map(it => (it.exercise, it.repeats, it.phrases)) == @scores(terms)

  (name, squad) = (@client.send(Server.account.my_name()), coach.send(Server.squad.overview()))
  summary = squad.summaries.first_where(it => it.name == name) else panic("everyone is listed")
  expect squad.scores.get(summary.id) == scores and summary.answered == @sent.size
  expect summary.lately == @lately(terms)
  expect summary.worst_wording == fresh.first().map(worst => @wordings[worst.0])
}

// `lines` are the answers that this person may see.
fn check_terms(person: TestClient, lines: [Line], terms: [Text]) {
  in_use = person.send(Server.usage.of_terms())
  expect in_use.keys().all(term => terms.has(term))
  for term in terms {
    with_it = lines.filter(line => model.has(line.plain, term))
    expect in_use.has(term) == not with_it.is_empty()
    last = with_it.last() else continue
    (count, example, name, exercise) = usage.shown(in_use[term])
    expect (count, name, exercise) == (with_it.size, last.name, last.exercise)
    expect example.lower_ascii().replace(",", "") == model.example(last.plain, term)
  }
}

test "the lists and the figures agree with a plain model" (seed: u32) with scenarios {
  set_time_limit(5m)
  play(() => {
    var chance = random.new(seed)
    coach = coach_with_exercises(exercise_count)
    var trainees = ["asha", "ben"].map(name => Trainee { name, client: joined(name) })
    var terms = List<Text>(), course = List<Line>()
    for _ in 0..steps {
      edit trainee = trainees[chance.below(2)]
      match chance.below(12) {
        0 => trainee.put_back()
        1 => {
          worst = trainee.list(terms).first()?.0 else continue
          term = copy model.runs_in(worst, 2 + chance.below(model.size_of(worst) - 1))[0]
          coach.send(Server.terms.exempt(term, ""))
          terms.push(term)
        }
        2 => if terms.pop() is some(term) { coach.send(Server.terms.withdraw(term)) }
        3..=6 => trainee.try_to_open(1 + chance.below(exercise_count), terms)
        else => trainee.try_to_send(some_words(edit chance), edit course)
      }

      trainee.check_screens(coach, terms)
      check_terms(coach, course, terms)
      check_terms(trainee.client, course.filter(line => line.name == trainee.name), terms)
    }

    kill()
    start([])
    for trainee in trainees { trainee.check_screens(coach, terms) }
  })
}
