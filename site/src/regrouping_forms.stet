// The dialogs that move a problem and merge a family.
import calls
import router
import ../../src/families { ListedFamily }
import ../../src/problems { FullProblem }
import ../../src/regrouping
import ./family_forms { FamilyPicker }
import ./form_dialog { FormDialog }
import ./student_names { Namesakes, students_text }

pub view MoveDialog(problem: FullProblem, namesakes: Namesakes, on.close) {
  live decision = calls.deciding_on(problem.family_id)
  var picked_id: Text? = none

  // Until a family is picked, this asks about staying put, which names nobody.
  live newly_fresh = Server.regrouping.newly_fresh(problem.id, @picked_id else problem.family_id)
  live warning = calls.deciding_on((@newly_fresh else []).map(student => student.id))

  // If the form is sent before its warning is drawn, the server refuses it.
  fn move(target_id: Text) {
    @picked_id = target_id
    await Server.regrouping.move_problem(problem.id, @decision.seen, target_id, @warning.seen)
    await on.close()
  }

  // allow(unchecked-edit): Its one field starts blank, and the move checks what was seen.
  <FormDialog
    label="Move this problem"
    accept="Move it"
    on.submit={await move(form)}
    on.close={on.close()}
  >
    <h2>"Move “{problem.content.title}”"</h2>
    <p>
      "Anyone who has opened its solution will count as having seen both families, for good. Moving it back won't undo that."
    </p>
    <FamilyPicker
      name="target_id"
      label="Move to"
      except_id={problem.family_id}
      on.pick={@picked_id = value}
    />
    if @newly_fresh is some(students) and not students.is_empty() {
      <div class="alert warning" role="alert">
        <div class="stack">
          <p>
            <strong>{students_text(students, namesakes)}</strong>
            " will count as new to this problem, despite having seen “{problem.family}”."
          </p>
          <p>
            "If it's a near twin, it should stay where it is, or the families should be merged."
          </p>
        </div>
      </div>
    }
  </FormDialog>
}

pub view MergeDialog(family: ListedFamily, on.close) {
  live decision = calls.deciding_on(family)

  fn merge(target_id: Text) {
    await Server.regrouping.merge(@decision.seen, target_id)
    router.replace("/families/{target_id}")
  }

  // allow(unchecked-edit): Its one field starts blank, and the merge checks what was seen.
  <FormDialog
    label="Merge this family"
    accept="Merge them"
    on.submit={await merge(form)}
    on.close={on.close()}
  >
    <h2>"Merge “{family.details.name}”"</h2>
    <p>
      "Its problems will join the family that you choose, and anyone who has seen either will count as having seen both. This can't be undone."
    </p>
    <FamilyPicker name="target_id" label="Merge into" except_id={family.id}/>
  </FormDialog>
}
