// The list in which a teacher ticks a contest's entrants, singly or by class.
import locale
import text_search
import widgets/dialog
import ../../src/contests { Summary }
import ../../src/planning { Plan }
import ../../src/roster { Enrolled }
import ./student_names { Namesakes, with_addresses }

pub view EntrantPicker(plan: Plan, namesakes: Namesakes) {
  var search = ""
  live found = with_addresses(plan.students, namesakes)
    .filter(it => text_search.contains("{it.name} {it.class_name}", @search))
  live class_names = classes_of(@found)

  // A tick shows at once, and goes back if it can't be saved.
  live ticked = {
    var ids = Set.of(plan.entrant_ids)
    for call in Server.contests.set_entered.pending {
      if call.args.id != plan.summary.id { continue }
      for id in call.args.student_ids {
        if call.args.is_entered { _ = ids.add(id) } else { _ = ids.swap_remove(id) }
      }
    }

    ids
  }

  <div class="card stack entrants">
    <hgroup>
      <h2>"Entrants"</h2>
      <p>"{@ticked.size} of {plan.students.size.with_noun("student", "students")}"</p>
    </hgroup>
    if plan.students.is_empty() {
      <p class="muted">
        "There are no students yet. Let them in under " <a href="/people">"People"</a> "."
      </p>
    } else {
      <input
        type="search"
        aria-label="Find a student"
        placeholder="Find a student"
        value={edit @search}
      />
      if @found.is_empty() { <p class="muted">"No student matches that."</p> }
    }
    <div class="stack classes">
      for name in @class_names {
        <ClassTicks
          name={name}
          students={@found.filter(student => student.class_name == name)}
          ticked={@ticked}
          contest={plan.summary}
        />
      }
    </div>
  </div>
}

// Those who aren't in a class come last.
fn classes_of(students: [Enrolled]) -> Set<Text> {
  var names = students.map(student => student.class_name)
  locale.sort_by(edit names, name => name)
  Set.of(names.sorted_by(name => name.is_empty()))
}

view ClassTicks(name: Str, students: [Enrolled], ticked: Set<Text>, contest: Summary) {
  live title = if name.is_empty() { "Not in a class" } else { Text(name) }
  live ids = students.map(student => student.id)
  live tick_count = @ids.count(id => ticked.has(id))

  fn is_locked(is_ticked: Bool) -> Bool {
    match contest.stage {
      :planned => false
      :running(_) => is_ticked
      :ended | :published | :held_on_paper => true
    }
  }

  fn set_ticks(student_ids: List<Text>, is_ticked: Bool, who: Text) {
    if contest.stage is :running(_) {
      is_sure = await dialog.confirm(
        "Enter {who} late?",
        detail: "They'll be able to open the paper at once, and can't be unticked.",
        accept: "Enter them",
      )
      if not is_sure { return }
    }

    Server.contests.set_entered(contest.id, student_ids, is_ticked)
  }

  <div role="group" aria-label="Students: {@title}">
    <label class="whole-class">
      <input
        type="checkbox"
        checked={@tick_count == @ids.size}
        indeterminate={0 < @tick_count < @ids.size}
        disabled={is_locked(@tick_count == @ids.size)}
        on.change={await set_ticks(@ids, checked, "everyone in “{@title}”")}
      />
      {@title}
    </label>
    for student in students {
      <label>
        <input
          type="checkbox"
          checked={ticked.has(student.id)}
          disabled={is_locked(ticked.has(student.id))}
          on.change={await set_ticks([student.id], checked, student.name)}
        />
        {student.name}
      </label>
    }
  </div>
}
