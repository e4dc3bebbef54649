// A trainee's habits, each with what became of it answer by answer, like a page of a scorebook.
import extra/data_table
import ../../src/progress { Habit, Report, Standing, Use }
import ../../src/requests { Waiting }
import ./exempting { ExemptDialog, GivenMeaning, request_for }
import ./term_requests { AskButton, AskDialog }
import ./wording { Wording }

table describe(use: Use) -> Str {
  :said   => "Said"
  :barred => "Barred"
  :unsaid => "Not said"
}

pub view HabitTable(report: Report, is_coach: Bool) {
  if is_coach { <CoachTable report={report}/> } else { <Table report={report} is_coach={false}/> }
}

// Exempting a habit settles everyone's requests for it, so a coach has to see those first.
view CoachTable(report: Report) {
  live waiting = Server.requests.waiting()

  if @waiting is some(waiting) {
    <Table report={report} is_coach={true} waiting={waiting}/>
  }
}

view Table(report: Report, is_coach: Bool, waiting: [Waiting] = []) {
  var asking_about: Habit? = none
  var exempting: Habit? = none
  live columns = [
    data_table.column("run", "Phrase", cell_class: "wrap"),
    data_table.column("count", "Count"),
    data_table.column("uses", "Exercise by exercise", cell_class: "wrap", has_data: false),
    data_table.column("standing", "Next answer"),
    data_table.actions_column("Actions", width: 150),
  ]
  live table = data_table.table(report.habits, habit => habit.run, @columns)

  <div class="row">
    <h2>"Phrases that keep coming back"</h2>
    <div class="row end legend">
      for use in Use.all {
        <small><span class="use {use.name}"></span>{describe(use)}</small>
      }
    </div>
  </div>
  <data_table.Table table={@table} label="Habits" empty="No phrase is in two answers yet.">
    view cell(habit, field) {
      request = request_for(habit.run, waiting)
      match field {
        "run" => <div>
          <Wording class="phrase" text={habit.wording}/>
          if request is some(asked) { <div class="asked"><GivenMeaning request={asked}/></div> }
        </div>
        "count" => "{habit.count}"
        "uses" => <Track uses={habit.uses} exercises={report.scores.map(score => score.exercise)}/>
        "standing" => <StandingBadge standing={habit.standing}/>
        else => if is_coach {
          <ExemptButton habit={habit} on.exempt={@exempting = habit}/>
        } else {
          <AskButton habit={habit} on.ask={@asking_about = habit}/>
        }
      }
    }
  </data_table.Table>
  if report.habits.size > 10 { <data_table.Footer table={@table}/> }
  if @asking_about is some(habit) {
    <AskDialog habit={habit} on.close={@asking_about = none}/>
  }
  if @exempting is some(habit) {
    <ExemptDialog
      wording={habit.wording}
      asked={request_for(habit.run, waiting)}
      waiting={waiting}
      on.close={@exempting = none}
    />
  }
}

view ExemptButton(habit: Habit, on.exempt) {
  if habit.standing is :barred | :allowed {
    <button class="link small" aria-label="Exempt {habit.wording}" on.click={on.exempt()}>
      "Exempt"
    </button>
  }
}

view Track(uses: [Use], exercises: [Int]) {
  <span class="track">
    for i, use in uses key i {
      label = "Exercise {exercises[i]}: {describe(use)}"
      <span class="use {use.name}" role="img" aria-label={label} data-tip={label}>
        "{exercises[i]}"
      </span>
    }
  </span>
}

view StandingBadge(standing: Standing) {
  match standing {
    :barred => <span class="badge danger">"Barred"</span>
    :allowed => <span class="badge">"Allowed"</span>
    :exempt_soon => <span class="badge success">"Exempt after this answer"</span>
    :exempt => <span class="badge success">"Exempt"</span>
  }
}
