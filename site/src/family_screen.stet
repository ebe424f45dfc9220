// One family, as a teacher sees it.
import avatar { Avatar }
import icons { Icon }
import locale
import router
import ../../src/families
import ../../src/records { Sighting }
import ../../src/students
import ./families_screen { Members }
import ./family_forms { RenameDialog }
import ./parts { BackLink, Namesakes, TopicBadge, student_text }
import ./regrouping_forms { MergeDialog }
import ./shell { Shell }

view FamilyScreen(id: Text) at "/families/{id}" in Shell {
  live family = await Server.families.one(id)
  live sightings = await Server.records.of_family(id)
  live namesakes = await Server.students.namesakes()
  var is_renaming = false
  var is_merging = false

  <title>{@family.details.name}</title>
  <BackLink href="/families">"All families"</BackLink>
  <header>
    <hgroup>
      <h1>{@family.details.name}</h1>
      <p><TopicBadge topic={@family.details.topic}/></p>
    </hgroup>
    <div class="row">
      <button class="ghost" on.click={@is_renaming = true}>"Rename"</button>
      if @family.problems.is_empty() {
        <button
          class="ghost"
          on.click={
            await Server.families.delete(id)
            router.replace("/families")
          }
        >
          "Delete"
        </button>
      } else {
        <button class="ghost" on.click={@is_merging = true}>"Merge"</button>
      }
      <a class="button primary" href="/families/{id}/new-problem">
        <Icon name={icons.plus}/>"Add a problem"
      </a>
    </div>
  </header>
  <div class="columns top-aligned">
    <div class="card stack"><h2>"Problems"</h2><Members problems={@family.problems}/></div>
    <SeenBy sightings={@sightings} namesakes={@namesakes}/>
  </div>
  if @is_merging {
    <MergeDialog family={@family} on.close={@is_merging = false}/>
  }
  if @is_renaming {
    <RenameDialog family={@family} on.close={@is_renaming = false}/>
  }
}

view SeenBy(sightings: [Sighting], namesakes: Namesakes) {
  <div class="card stack">
    <h2>"Seen by {sightings.size.with_noun("student", "students")}"</h2>
    if sightings.is_empty() {
      <p class="muted">"No student has opened a solution in this family."</p>
    }
    <ul class="list sightings">
      for seen in sightings key seen.student_id {
        <li>
          <Avatar name={seen.student}/>
          <div>
            <a href="/students/{seen.student_id}">
              {student_text(seen.student_id, seen.student, namesakes)}
            </a>
            <small>"Opened “{seen.problem}” on {locale.moment_date(seen.opened_at)}"</small>
          </div>
        </li>
      }
    </ul>
  </div>
}
