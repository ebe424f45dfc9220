// The teachers' table of students, and one student's record.
import editing { Draft }
import locale
import extra/data_table { DataTable, column }
import ../../src/records
import ../../src/rows { UserName }
import ../../src/students
import ./form_dialog { FormDialog }
import ./layout { Field }
import ./parts { BackLink, points_text }
import ./shell { Shell }
import ./student_names { student_text, with_addresses }
import ./work_table { WorkTable }

view StudentsScreen() at "/students" in Shell {
  live listed = await Server.students.list()
  live namesakes = await Server.students.namesakes()
  live shown = with_addresses(@listed, @namesakes)
  live columns = [
    column("name", "Student"),
    column("class_name", "Class", filter: true),
    column("points", "Points"),
    column("solved", "Solved"),
    column("gave_up", "Gave up"),
    column("families_seen", "Families seen"),
  ]
  live table = data_table.table(@shown, student => student.id, @columns, selectable: true)
  var is_setting_class = false

  <title>"Students"</title>
  <header>
    <hgroup>
      <h1>"Students"</h1>
      <p>"Put students in classes, and you can enter a whole class in a contest with one tick."</p>
    </hgroup>
  </header>
  <DataTable
    table={@table}
    label="All students"
    empty="There are no students yet. Let them in, or invite them, under People."
  >
    view buttons() {
      <button disabled={@table.selected.size == 0} on.click={@is_setting_class = true}>
        "Set class"
      </button>
    }
    view cell(student, field) {
      match field {
        "name" => <a class="row-link" href="/students/{student.id}">{student.name}</a>
        else => "{@table.cell_text(student, field)}"
      }
    }
  </DataTable>
  if @is_setting_class {
    <ClassDialog
      student_ids={@table.selected_rows().map(student => student.id)}
      on.save={@table.clear_selection()}
      on.close={@is_setting_class = false}
    />
  }
}

view ClassDialog(student_ids: List<Text>, on.save, on.close) {
  <FormDialog
    label="Choose a class"
    accept="Save"
    on.submit={
      await Server.students.set_class(student_ids, form)
      await on.save()
      await on.close()
    }
    on.close={on.close()}
  >
    <h2>"Set the class of {student_ids.size.with_noun("student", "students")}"</h2>
    <Field
      label="Class name"
      name="class_name"
      placeholder="Such as 9B, or blank for none"
      autofocus
    />
  </FormDialog>
}

view StudentScreen(id: Text) at "/students/{id}" in Shell {
  live record = await Server.records.of_student(id)
  live namesakes = await Server.students.namesakes()
  live title = student_text(id, @record.name, @namesakes)
  var is_renaming = false

  <title>{@title}</title>
  <BackLink href="/students">"All students"</BackLink>
  <header>
    <hgroup>
      <h1>{@title}</h1>
      <p>
        if not @record.class_name.is_empty() { "{@record.class_name} · " }
        {points_text(@record.score.points)}
      </p>
    </hgroup>
    <button class="ghost" on.click={@is_renaming = true}>"Rename"</button>
  </header>
  <div class="with-aside">
    <div class="stack">
      <WorkTable work={@record.work} rows={:problems} empty="They haven't tried a problem yet."/>
    </div>
    <div class="card stack">
      <h2>"Families seen"</h2>
      if @record.seen.is_empty() { <p class="muted">"They haven't opened any solution."</p> }
      <ul class="list exposures">
        for exposure in @record.seen key exposure.family_id {
          <li>
            <div>
              <a href="/families/{exposure.family_id}">{exposure.family}</a>
              <small>
                "Opened “{exposure.problem}” on {locale.moment_date(exposure.opened_at)}"
              </small>
            </div>
          </li>
        }
      </ul>
    </div>
  </div>
  if @is_renaming {
    <RenameDialog id={id} name={@record.name} on.close={@is_renaming = false}/>
  }
}

view RenameDialog(id: Str, name: UserName, on.close) {
  var draft = Draft.of(name)

  <FormDialog
    label="Rename this student"
    accept="Save"
    edits={edit @draft}
    key={id}
    on.submit={
      await Server.students.rename(id, form)
      await on.close()
    }
    on.close={on.close()}
  >
    <h2>"Rename this student"</h2>
    <p>"Their points, exposure, class and ticks stay. Other students see this name."</p>
    <Field label="Name" value={edit @draft} required autofocus autocomplete="off"/>
  </FormDialog>
}
