// The teachers' table of every problem, with how students have done on it.
import icons { Icon }
import router
import extra/data_table { DataTable, FilterOption, column }
import widgets/dialog { Dialog }
import ../../share/topics
import ../../src/problems
import ./family_forms { FamilyPicker, NewFamilyDialog }
import ./parts { TopicBadge }
import ./shell { Shell }

view ProblemsScreen() at "/problems" in Shell {
  live listed = await Server.problems.list()
  live options = topics.choices(@listed.map(it => it.topic))
    .map(it => FilterOption { value: it.id, label: it.label })
  live columns = [
    column("title", "Problem"),
    column("family", "Family"),
    column("topic_id", "Topic", options: @options, also_shows: ["topic"]),
    column("points", "Points"),
    column("solved", "Solved"),
    column("gave_up", "Gave up"),
    column("opened", "Opened"),
  ]
  live table = data_table.table(@listed, problem => problem.id, @columns, default_sort: "family")
  var is_adding = false

  <title>"Problems"</title>
  <header>
    <hgroup>
      <h1>"Problems"</h1>
      <p>"How many students solved each one, gave up on it, and opened its solution."</p>
    </hgroup>
    <button class="primary" on.click={@is_adding = true}>
      <Icon name={icons.plus}/>"New problem"
    </button>
  </header>
  <DataTable table={@table} label="All problems" empty="There are no problems yet.">
    view cell(problem, field) {
      match field {
        "title" => {
          <a class="row-link" href="/problems/{problem.id}">{problem.title}</a>
          if not problem.is_posted { " " <span class="badge">"Hidden"</span> }
        }
        "topic_id" => <TopicBadge topic={problem.topic}/>
        else => "{@table.cell_text(problem, field)}"
      }
    }
  </DataTable>
  if @is_adding { <WhichFamily on.close={@is_adding = false}/> }
}

fn write_in(family_id: Text) { router.push("/families/{family_id}/new-problem") }

view WhichFamily(on.close) {
  var is_new_family = false

  if @is_new_family {
    <NewFamilyDialog on.add={write_in(value)} on.close={on.close()}/>
  } else {
    <Dialog aria-label="Choose a family" on.close={on.close()}>
      <form on.submit={write_in(form)}>
        <h2>"Which family is it for?"</h2>
        <FamilyPicker name="family_id" label="Its family"/>
        <footer>
          <button type="button" on.click={@is_new_family = true}>"Start a new family"</button>
          <button class="primary">"Continue"</button>
        </footer>
      </form>
    </Dialog>
  }
}
