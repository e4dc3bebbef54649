// Every trainee's progress at a glance, for a coach.
import fields
import server/backend { Staff, User }
import ../share/trend { Score }
import ./access
import ./account
import ./progress
import ./reading
import ./records
import ./state { State }
import ./wordings

// `lately` is the percent of their recent phrases that were repeats, if they have any.
pub data Summary {
  id: Text,
  name: Text,
  language: Text,
  answered: Int,
  lately: Int?,
  worst_wording: Text?,
  last_sent_at: Moment?,
}

pub Summary is fields.Fields

// `scores` has each person's, by their id.
pub data Squad { exercises: Int, summaries: List<Summary>, scores: Map<Text, List<Score>> }

// This has a summary for every account, and the page keeps the trainees'. Looking up roles here
// would have the whole course recounted every two seconds, and not only when something is saved.
export query overview(staff: Staff, db: State) -> Squad {
  user = User.of_staff(staff)
  var squad = Squad { exercises: db.exercises.size(), summaries: [], scores: Map() }
  for id in db.names.all().keys() {
    (profile, reader) = (account.profile_of(db, id), access.reader_for(user, id))
    answers = reading.readings(db, user, reader)
    scores = answers.map(progress.score)
    worst = records.fresh_list(db, reader).first()?.run
    squad.summaries.push(Summary {
      id,
      name: profile.name,
      language: profile.language,
      answered: answers.size,
      lately: trend.of(scores)?.lately,
      worst_wording: worst.map(run => wordings.of(db, reader, [run])[run]),
      last_sent_at: answers.last()?.sent_at,
    })

    squad.scores[id] = scores
  }

  squad
}
