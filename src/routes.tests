// Takes two trainees and their coach through generated steps, on the real server and on a plain
// model. This covers what the proofs leave out: that each screen is sent the figures that they're
// about.
import random
import server/scenarios { TestClient, kill, start }
import ./account { joined }
import ./answering { sending }
import ./exercises { coach_with_exercises }
import ./main { play }
import ./model

// Runs of these few words are full of repeats and ties.
const vocabulary: [Str] = ["what", "a", "shot"]

// That's enough for most trainees to send more answers than a trend looks back over.
const steps = 200
const exercise_count = 14

// `open` is the exercise that's open, with its list. `sent` is each answer's exercise and its
// words, in lower case. `wordings` has each phrase as they first typed it.
data Trainee {
  client: TestClient,
  open: (Int, List<(Text, Int)>)? = none,
  sent: List<(Int, Text)> = [],
  wordings: Map<Text, Text> = Map(),
}

fn Trainee.exempt(self, terms: [Text]) -> Set<Text> {
  model.exempt_phrases(@sent.map(it => it.1), terms)
}

fn Trainee.list(self, terms: [Text]) -> List<(Text, Int)> {
  exempt = @exempt(terms)
  var found = Set<(Int, Int, Text)>()
  for phrase in @sent.flat_map(it => model.runs_in(it.1, 3)) {
    count = @sent.count(it => model.has(it.1, phrase))
    latest = @sent.find_last_where(it => model.has(it.1, phrase)) else continue
    if count >= 2 and not exempt.has(phrase) { found.add((-count, -latest, phrase)) }
  }

  var worst = found.keys().sorted()
  worst.truncate(5)
  worst.map(((minus_count, _, phrase)) => (phrase, -minus_count))
}

// Each answer's exercise, repeats and phrases.
fn Trainee.scores(self, terms: [Text]) -> List<(Int, Int, Int)> {
  exempt = @exempt(terms)
  List.filled_by(@sent.size, i => {
    said = Set.of(model.runs_in(@sent[i].1, 3)).keys()
    earlier = @sent[..i].flat_map(it => model.runs_in(it.1, 3))
    (@sent[i].0, said.count(phrase => earlier.has(phrase) and not exempt.has(phrase)), said.size)
  })
}

fn Trainee.lately(self, terms: [Text]) -> Int? {
  if @sent.size < 2 { return none }
  scores = @scores(terms)
  recent = scores[max(1, scores.size - 3)..]
  if recent.all(it => it.2 == 0) { return none }
  (100.0 * F64(recent.sum(it => it.1)) / F64(recent.sum(it => it.2))).round().to_int()
}

fn some_words(edit chance: random.Rng) -> List<Text> {
  List.filled_by(1 + chance.below(12), _ => {
    word = vocabulary[chance.below(vocabulary.size)]
    if chance.below(2) == 0 { word.upper_ascii() } else { "{word}" }
  })
}

fn Trainee.try_to_open(edit self, exercise: Int, terms: [Text]) {
  is_free = not @sent.any(it => it.0 == exercise) and (@open is none or @open?.0 == exercise)
  expect (@client.post_call(Server.answering.open(exercise)).status() == 200) == is_free
  if is_free and @open is none { @open = (exercise, @list(terms)) }
}

fn Trainee.put_back(edit self) {
  (exercise, _) = @open.take() else return
  @client.send(Server.answering.put_back(exercise))
}

fn Trainee.try_to_send(edit self, words: [Text]) {
  (exercise, barred) = copy @open else return
  sheet = @client.send(Server.answering.my_sheet()) else panic("the model has one open")
  runs = List.filled_by(max(0, words.size - 2), i => words[i..i + 3].join(" "))
  said = Set.of(runs.map(run => run.lower_ascii())).keys()
  is_fair = not barred.any(bar => said.has(bar.0))
  text = "{words[0]}, {words[1..].join(" ")}!"
  expect (@client.post_call(sending(sheet, text)).status() == 200) == is_fair
  if is_fair {
    @sent.push((exercise, words.join(" ").lower_ascii()))
    @open = none
    for i, run in runs {
      _ = @wordings.get_or_insert(
        run.lower_ascii(),
        if i == 0 { run.replace_first(" ", ", ") } else { run },
      )
    }
  }
}

fn Trainee.check_screens(self, coach: TestClient, terms: [Text]) {
  barred = @client.send(Server.answering.my_next_barred())
  expect barred.map(bar => (bar.run, bar.count)) == (@open?.1 else @list(terms))
  report = @client.send(Server.progress.mine())
  for bar in barred + report.answers.flat_map(answer => answer.barred) {
    expect bar.wording == @wordings[bar.run]
  }

  expect report.habits.all(habit => habit.wording == @wordings[habit.phrase])
  scores = report.scores
  expect scores.map(it => (it.exercise, it.repeats, it.phrases)) == @scores(terms)

  (name, squad) = (@client.send(Server.account.my_name()), coach.send(Server.squad.overview()))
  summary = squad.summaries.first_where(it => it.name == name) else panic("everyone is listed")
  expect squad.scores.get(summary.id) == scores and summary.answered == @sent.size
  expect summary.lately == @lately(terms)
  expect summary.worst_wording == @list(terms).first().map(worst => @wordings[worst.0])
}

test "the lists and the figures agree with a plain model" (seed: u32) with scenarios {
  set_time_limit(5m)
  play(() => {
    var chance = random.new(seed)
    coach = coach_with_exercises(exercise_count)
    var trainees = [Trainee { client: joined("asha") }, Trainee { client: joined("ben") }]
    var terms = List<Text>()
    for _ in 0..steps {
      edit trainee = trainees[chance.below(2)]
      match chance.below(12) {
        0 => trainee.put_back()
        1 => {
          worst = trainee.list(terms).first()?.0 else continue
          term = copy model.runs_in(worst, 2 + chance.below(model.size_of(worst) - 1))[0]
          coach.send(Server.terms.exempt(term, ""))
          terms.push(term)
        }
        2 => if terms.pop() is some(term) { coach.send(Server.terms.withdraw(term)) }
        3..=6 => trainee.try_to_open(1 + chance.below(exercise_count), terms)
        else => trainee.try_to_send(some_words(edit chance))
      }

      trainee.check_screens(coach, terms)
    }

    kill()
    start([])
    for trainee in trainees { trainee.check_screens(coach, terms) }
  })
}
