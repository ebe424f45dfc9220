// One problem, as a teacher sees it.
import icons { Icon }
import router
import ../../src/problems
import ../../src/records
import ../../src/students
import ./delete_button { DeleteButton }
import ./parts { BackLink, WorkedSolution, points_text }
import ./prose { Prose }
import ./regrouping_forms { MoveDialog }
import ./shell { Shell }
import ./student_names { with_addresses }
import ./work_table { WorkTable }

view ProblemScreen(id: Text) at "/problems/{id}" in Shell {
  live problem = await Server.problems.one(id)
  live work = await Server.records.of_problem(id)
  live namesakes = await Server.students.namesakes()
  live shown_work = with_addresses(@work, @namesakes)
  live content = @problem.content
  var is_moving = false

  <title>{@content.title}</title>
  <BackLink href="/families/{@problem.family_id}">{@problem.family}</BackLink>
  <header>
    <hgroup>
      <h1>{@content.title}</h1>
      <p>
        "{points_text(@content.points)} · "
        if @content.is_posted { "Posted for practice" } else { "Hidden from students" }
      </p>
    </hgroup>
    <div class="row">
      <button class="ghost" on.click={@is_moving = true}>"Move"</button>
      <DeleteButton
        record={@problem}
        title={@content.title}
        on.delete={
          await Server.problems.delete(value)
          router.replace("/families/{@problem.family_id}")
        }
      />
      <a class="button primary" href="/problems/{id}/edit"><Icon name={icons.pencil}/>"Edit"</a>
    </div>
  </header>
  <div class="columns">
    <div class="card stack statement"><h2>"Problem"</h2><Prose text={@content.statement}/></div>
    <WorkedSolution answer={@content.answer} working={@content.working}/>
  </div>
  <h2>"Students' work"</h2>
  <WorkTable work={@shown_work} rows={:students} empty="No student has tried it yet."/>
  if @is_moving {
    <MoveDialog problem={@problem} namesakes={@namesakes} on.close={@is_moving = false}/>
  }
}
