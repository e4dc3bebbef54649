// A coach may not speak a trainee's language. So a trainee can say that one of their habits is a
// cricket term, and what it means. The coach exempts it in terms.stet, or declines here.
import calls
import server/backend { Staff, Tx, User }
import server/private_rows { Private }
import ../share/runs { Run }
import ./access
import ./account
import ./records
import ./rows { Meaning, TermRequest }
import ./state { State }
import ./wordings

export mutation ask(user: User, edit db: State, edit tx: Tx, run: Run, meaning: Meaning) {
  reader = access.own_reader(user)
  ranked = records.ranked(db, reader)
  if db.terms.has(run) or ranked.any(habit => habit.run == run and habit.is_exempt) {
    fail calls.invalid("That phrase is already exempt.")
  }

  if records.requests(db, reader).any(request => request.run == run) {
    fail calls.invalid("You've already asked about that phrase.")
  }

  if not ranked.any(habit => habit.run == run) {
    fail calls.invalid("You can only ask about a whole habit, which is in two of your answers.")
  }

  db.requests.insert((user.id, tx.new_id()), Private(user.id, TermRequest { run, meaning }))
}

pub data Waiting {
  key id: Text,
  trainee_id: Text,
  trainee_name: Text,
  run: Run,
  wording: Text,
  meaning: Meaning,
}

// The oldest comes first.
export query waiting(staff: Staff, db: State) -> List<Waiting> {
  coach = User.of_staff(staff)
  var by_trainee = Map<Text, List<(Text, TermRequest)>>(), found = List<Waiting>()
  for ((trainee_id, id), request) in access.visible_requests(db, coach) {
    if not request.is_declined { by_trainee.get_or_insert(trainee_id, []).push((id, request)) }
  }

  // A trainee's answers are read once, however many requests they have.
  for trainee_id, asked in by_trainee {
    reader = access.reader_for(coach, trainee_id)
    typed = wordings.of(db, reader, asked.map(((_, request)) => request.run))
    trainee_name = account.name_of(db, trainee_id)
    for (id, TermRequest { run, meaning, .. }) in asked {
      found.push(Waiting { id, trainee_id, trainee_name, run, wording: typed[run], meaning })
    }
  }

  found.sorted_by(request => request.id[..])
}

// A request can't be edited, so its id is enough to say what the coach saw.
export mutation decline(staff: Staff, edit db: State, trainee_id: Text, id: Text) {
  stored = db.requests.get((trainee_id, id))
    else fail calls.not_found("That phrase has been exempted meanwhile.")
  request = records.unlocked(stored, access.reader_for(User.of_staff(staff), trainee_id))
  db.requests.put((trainee_id, id), Private(trainee_id, TermRequest {
    ..request,
    is_declined: true,
  }))
}

// A term answers everyone who asked for it, or for more or fewer of its words. Those who are still
// waiting have to be just the ones whose requests the coach was shown.
pub fn settle(edit db: State, coach: User, term: Run, shown_ids: [Text]) {
  claim every key: (Text, Text) {
    if is_waiting(old db, key) and db.requests.row(key) is none { shown_ids.has(key.1) }
  }

  claim if succeeds {
    every id in shown_ids {
      any trainee_id: Text {
        is_waiting(old db, (trainee_id, id)) and db.requests.row((trainee_id, id)) is none
      }
    }
  }

  asked = access.visible_requests(db, coach)
  prove every (key, request) in asked { is_waiting(db, key) == not request.is_declined }
  settled = asked.filter(((_, request)) => runs.are_nested(request.run, term))
  waiting_ids = settled.filter(((_, request)) => not request.is_declined).map(((key, _)) => key.1)
  if not waiting_ids.all(id => shown_ids.has(id)) or not shown_ids.all(id => waiting_ids.has(id)) {
    fail calls.invalid(
      "The requests that this term settles have changed. Read them, and try again."
    )
  }

  for done, (key, _) in settled {
    invariant every i in 0..done { db.requests.row(settled[i].0) is none }
    invariant every other: (Text, Text) {
      if db.requests.row(other) is none {
        (old db).requests.row(other) is none or settled.any(it => it.0 == other)
      }
    }

    db.requests.remove(key)
  }
}

spec fn is_waiting(db: State, key: (Text, Text)) -> Bool {
  stored = db.requests.row(key) else return false
  stored.read(private_rows.read_as(key.0)) is some(request) and not request.is_declined
}
