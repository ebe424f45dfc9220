// The teachers' table of every problem, with how students have done on it.
import extra/data_table { DataTable, column }
import ../../src/problems
import ./parts { TopicBadge }
import ./shell { Shell }

view ProblemsScreen() at "/problems" in Shell {
  live listed = await Server.problems.list()
  live columns = [
    column("title", "Problem"),
    column("family", "Family"),
    column("topic", "Topic", filter: true),
    column("points", "Points"),
    column("solved", "Solved"),
    column("gave_up", "Gave up"),
    column("opened", "Opened"),
  ]
  live table = data_table.table(@listed, problem => problem.id, @columns, default_sort: "family")

  <title>"Problems"</title>
  <header>
    <hgroup>
      <h1>"Problems"</h1>
      <p>"How many students solved each one, gave up on it, and opened its solution."</p>
    </hgroup>
  </header>
  <DataTable
    table={@table}
    label="All problems"
    empty="To write the first problem, start a family."
  >
    view cell(problem, field) {
      match field {
        "title" => {
          <a class="row-link" href="/problems/{problem.id}">{problem.title}</a>
          if not problem.is_posted { " " <span class="badge">"Hidden"</span> }
        }
        "topic" => <TopicBadge topic={problem.topic}/>
        else => "{@table.cell_text(problem, field)}"
      }
    }
  </DataTable>
}
