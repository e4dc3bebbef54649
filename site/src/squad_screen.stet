// The coach's table of trainees.
import avatar { Avatar }
import extra/data_table
import widgets/relative_time { RelativeTime }
import ../../share/trend { Score }
import ../../src/people
import ../../src/squad { Summary }
import ./charts { Change, Sparkline, no_phrases }
import ./layout { Shell }
import ./wording { Wording }

view SquadScreen() at "/trainees" in Shell {
  live overview = await Server.squad.overview()
  live everyone = await Server.people.list()
  live on_the_course = Set.of(
    @everyone
      .filter(it => it.role is :trainee and not it.is_disabled and not it.is_invited)
      .map(it => it.id)
  )
  live trainees = @overview.summaries.filter(summary => @on_the_course.has(summary.id))
  live columns = [
    data_table.column("name", "Trainee", cell_class: "wrap", also_shows: ["language"]),
    data_table.column("answered", "Answered"),
    data_table.column("lately", "Repeats lately"),
    data_table.column("trend", "Over the course", has_data: false),
    data_table.column("worst_wording", "Worst habit", cell_class: "wrap"),
    data_table.column("last_sent_at", "Last on air"),
  ]
  live table = data_table.table(@trainees, summary => summary.id, @columns, default_sort: "name")

  <title>"Trainees"</title>
  <header>
    <hgroup>
      <h1>"Trainees"</h1>
      <p>
        "“Lately” is a trainee's last {trend.spell} answers, compared with the {trend.spell} before."
      </p>
    </hgroup>
    <div class="search"><data_table.Search table={@table} dir="auto"/></div>
  </header>
  <data_table.Table
    table={@table}
    label="Trainees"
    empty="Nobody has joined yet. Share this site's address, or invite them under People."
  >
    view cell(trainee, field) {
      scores = @overview.scores.get(trainee.id) else []
      match field {
        "name" => <NameCell trainee={trainee}/>
        "answered" => "{trainee.answered} of {@overview.exercises}"
        "lately" => if trainee.lately is some(percent) {
          <b>"{percent}%"</b>
        } else if trend.of(scores) is not none {
          <span class="muted">{no_phrases}</span>
        }
        "trend" => <TrendCell scores={scores}/>
        "worst_wording" => if trainee.worst_wording is some(wording) {
          <Wording class="phrase" text={wording}/>
        }
        else => if trainee.last_sent_at is some(at) {
          <RelativeTime at={at} is_past={true}/>
        } else {
          "Not yet"
        }
      }
    }
  </data_table.Table>
  if @trainees.size > 10 { <data_table.Footer table={@table}/> }
}

view NameCell(trainee: Summary) {
  <div class="trainee">
    <Avatar name={trainee.name}/>
    <div>
      <a class="row-link" href="/trainees/{trainee.id}"><bdi>{trainee.name}</bdi></a>
      <small class="muted"><bdi>{trainee.language}</bdi></small>
    </div>
  </div>
}

view TrendCell(scores: [Score]) {
  if trend.of(scores) is some(recent) {
    <div class="trend"><Sparkline scores={scores}/> <Change trend={recent}/></div>
  }
}
