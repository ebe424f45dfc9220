// A contest's answers, marks and places, as a teacher sees them.
import calls
import extra/data_table { column }
import widgets/dialog
import ../../src/results { Line, MarkedProblem }
import ../../src/students
import ./parts { BackLink, MarkedAnswer, points_text }
import ./shell { Shell }
import ./stage_bar { StageBar }
import ./student_names { with_addresses }

view ResultsScreen(id: Text) at "/contests/{id}/results" in Shell {
  live shown = await Server.results.of_contest(id)
  live namesakes = await Server.students.namesakes()
  live contest = @shown.summary
  live lines = with_addresses(@shown.lines, @namesakes)
  live sat_count = @lines.count(line => line.place is not none)

  <title>"Results of {@contest.heading.title}"</title>
  <BackLink href="/contests/{id}">"Back to the contest"</BackLink>
  <hgroup>
    <h1>"Results of {@contest.heading.title}"</h1>
    <p>
      "{@sat_count} of {@lines.size} sat it · {points_text(@shown.problems.sum(it => it.points))} in all"
    </p>
  </hgroup>
  <StageBar contest={@contest}>
    if @contest.stage is :ended { <PublishButton id={id} problems={@shown.problems}/> }
  </StageBar>
  <ResultsTable lines={@lines} problems={@shown.problems}/>
  if @contest.stage is not :published {
    <p class="muted">
      "Marks follow each problem's present answers. To correct one, or accept another form, edit the problem:"
    </p>
    <ol>
      for problem in @shown.problems {
        <li><a href="/problems/{problem.id}">{problem.title}</a></li>
      }
    </ol>
  }
}

view ResultsTable(lines: List<Line>, problems: [MarkedProblem]) {
  // A problem's column is named by its position.
  live columns = [
    column("place", "Place"),
    column("name", "Student", cell_class: "wrap"),
    column("score", "Score"),
  ]
    + List.filled_by(problems.size, i => {
      column(
        "{i}",
        "{i + 1}. {problems[i].title} ({problems[i].points})",
        cell_class: "wrap",
        has_data: false,
      )
    })

  live table = data_table.table(lines, line => line.student_id, @columns)

  <data_table.Table table={@table} label="Results" empty="It has no entrants now.">
    view cell(line, field) {
      if field.to_int() is some(i) {
        if line.answers.get(i) is some(answer) {
          <MarkedAnswer answer={answer} is_right={line.marks[i]}/>
        }
      } else if field == "score" and line.score is none {
        <span class="muted">"Absent"</span>
      } else {
        "{@table.cell_text(line, field)}"
      }
    }
  </data_table.Table>
  if lines.size > 10 { <data_table.Footer table={@table}/> }
}

view PublishButton(id: Str, problems: List<MarkedProblem>) {
  live decision = calls.deciding_on(problems)

  <button
    class="primary"
    on.click={
      is_sure = await dialog.confirm(
        "Publish these results?",
        detail: "Each student who sat the contest will see their own marks, score and place. No mark can change afterwards. Right answers to posted problems will count in practice. Anyone who is in a running contest gets those points when it ends.",
        accept: "Publish them",
      )
      if is_sure { await Server.results.publish(id, @decision.seen) }
    }
  >
    "Publish"
  </button>
}
