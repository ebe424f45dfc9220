// One family, as a teacher sees it.
import avatar { Avatar }
import icons { Icon }
import locale
import router
import ../../src/families
import ../../src/records { ListedExposure }
import ../../src/students
import ./family_forms { RenameDialog }
import ./parts { BackLink, ProblemLinks, TopicBadge }
import ./regrouping_forms { MergeDialog }
import ./shell { Shell }
import ./student_names { Namesakes, student_text }

view FamilyScreen(id: Text) at "/families/{id}" in Shell {
  live family = await Server.families.one(id)
  live exposures = await Server.records.of_family(id)
  live namesakes = await Server.students.namesakes()
  var is_renaming = false
  var is_merging = false

  <title>{@family.details.name}</title>
  <BackLink href="/families">"All families"</BackLink>
  <header>
    <hgroup>
      <h1>{@family.details.name}</h1>
      <p><TopicBadge topic={@family.details.topic}/></p>
    </hgroup>
    <div class="row">
      <button class="ghost" on.click={@is_renaming = true}>"Rename"</button>
      if @family.problems.is_empty() {
        <button
          class="ghost"
          on.click={
            await Server.families.delete(id)
            router.replace("/families")
          }
        >
          "Delete"
        </button>
      } else {
        <button class="ghost" on.click={@is_merging = true}>"Merge"</button>
      }
      <a class="button primary" href="/families/{id}/new-problem">
        <Icon name={icons.plus}/>"Add a problem"
      </a>
    </div>
  </header>
  <div class="columns top-aligned">
    <div class="card stack"><h2>"Problems"</h2><ProblemLinks problems={@family.problems}/></div>
    <ExposedStudents exposures={@exposures} namesakes={@namesakes}/>
  </div>
  if @is_merging {
    <MergeDialog family={@family} on.close={@is_merging = false}/>
  }
  if @is_renaming {
    <RenameDialog family={@family} on.close={@is_renaming = false}/>
  }
}

view ExposedStudents(exposures: [ListedExposure], namesakes: Namesakes) {
  <div class="card stack">
    <h2>"Seen by {exposures.size.with_noun("student", "students")}"</h2>
    if exposures.is_empty() {
      <p class="muted">"No student has opened a solution in this family."</p>
    }
    <ul class="list exposures">
      for exposure in exposures key exposure.student_id {
        <li>
          <Avatar name={exposure.student}/>
          <div>
            <a href="/students/{exposure.student_id}">
              {student_text(exposure.student_id, exposure.student, namesakes)}
            </a>
            <small>"Opened “{exposure.problem}” on {locale.moment_date(exposure.opened_at)}"</small>
          </div>
        </li>
      }
    </ul>
  </div>
}
