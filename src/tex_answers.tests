// An answer has to be written as a student would type it.
import test_tabs { css }
import server/backend { Staff }
import server/http
import server/saved_state
import server/scenarios { kill, start }
import server/verbs { Verbs }
import ./access
import ./helpers { add_family, answers, content, edit_problem, look_at, new_student, new_teacher }
import ./main { play }
import ./problems { Content }
import ./routes
import ./rows { Problem, Solution }
import ./state { database }

const advice = "Write the answer as a student would type it"

test "a new problem whose answer is in TeX is refused, and the form keeps its fields"
    with scenarios, test_tabs {
  play(() => {
    tess = new_teacher()
    tab = tess.open_tab("/families/{add_family(tess, "Sums")}/new-problem")
    typed = [("Title", "Half"), ("Problem", "Halve one."), ("Worked solution", "Share it.")]
    for (label, text) in typed { tab.type(label, text) }
    for answer in [`$\frac{1}{2}$`, `\frac{1}{2}`, "$45$"] {
      tab.type("Answer", answer)
      tab.click("Save")
      expect tess.send(Server.problems.list()).is_empty()
      expect tab.has_text(css(".pair .field-error"), advice) and tab.value("Answer") == answer
      for (label, text) in typed { expect tab.value(label) == text }
    }

    tab.type("Answer", "$5")
    tab.click("Save")
    expect tab.is_visible("Answer: $5")
  })
}

test "TeX can be accepted too, but an answer can't be changed to it" with scenarios, test_tabs {
  play(() => {
    tess = new_teacher()
    written = Content { ..content("Half"), answer: "1/2", also_accepted: `\frac{1}{2}` }
    half = tess.send(Server.problems.add(add_family(tess, "Sums"), written))
    for i, typed in ["1/2", "0.5", `\frac{1}{2}`] {
      expect answers(new_student("student{i}"), half, typed)
    }

    ann = new_student("ann")
    expect not answers(ann, half, "2")
    before = look_at(ann, half)
    tab = tess.open_tab("/problems/{half}/edit")
    tab.type("Answer", "$1/2$")
    tab.click("Save")
    expect tab.has_text(css(".pair .field-error"), advice) and tab.value("Answer") == "$1/2$"
    expect tess.send(Server.problems.one(half)).content == written
    expect look_at(ann, half) == before
  })
}

// Stands in for an earlier release, with a route that saves a problem as those would.
fn earlier_release() {
  with saved_state.Store = database.open(state.store_options) {
    http.serve(
      "127.0.0.1",
      scenarios.port,
      routes.config(),
      routes.identify,
      backend.error_response,
      store: database.upkeep(),
      router => router.write("POST /families/:id/old-problem", save_old_problem),
    )
  }
}

fn save_old_problem(teacher: Staff, id: Text) {
  database.change(teacher, (db, _) => {
    problem = Problem { family_id: id, title: "Old", statement: "?", points: 5, is_posted: true }
    solution = Solution { answer: "$45$", also_accepted: "forty-five", working: "Halve." }
    db.problems.insert("old", problem)
    db.solutions.insert("old", access.for_teachers(solution))
  })
}

fn either_release() -> u8 {
  if Env.get("RELEASE") != "earlier" { return main.main() }
  earlier_release() catch _ { return 1 }
  0
}

test "an answer in TeX that's already saved is marked as before, and its problem can be edited"
    with scenarios {
  scenarios.run(either_release, settings: main.scene_settings(), () => {
    (tess, ann, bo) = (new_teacher(), new_student("ann"), new_student("bo"))
    sums = add_family(tess, "Sums")
    kill()
    start(["RELEASE=earlier"])
    expect tess.post("/families/{sums}/old-problem", "").status() == 204
    kill()
    start(["RELEASE=this"])

    expect not answers(ann, "old", "45") and answers(ann, "old", "$45$")
    edit_problem(tess, "old", it => it.title = "Renamed")
    edit_problem(tess, "old", it => it.also_accepted = "")
    edit_problem(tess, "old", it => it.is_posted = false)
    edit_problem(tess, "old", it => it.answer = "45")
    edit_problem(tess, "old", it => it.is_posted = true)
    expect look_at(bo, "old").title == "Renamed" and answers(bo, "old", "45")
  })
}
