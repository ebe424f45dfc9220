// An unsaved problem stays on its teacher's device until they save it, cancel or sign out.
import test_tabs { BrowserTab, css, open_tab }
import server/scenarios { TestClient, day, wait }
import ./account { sign_in_by_form }
import ./helpers { add_family, look_at, new_teacher, small_school }
import ./main { play }
import ./problems

with scenarios, test_tabs

const labels: [Str] = ["Title", "Problem", "Answer", "Points", "Also accept", "Worked solution"]

data Form { texts: List<Text> = ["", "", "", "5", "", ""], is_posted: Bool = true }

fn form_in(tab: BrowserTab) -> Form {
  Form { texts: labels.map(it => tab.value(it)), is_posted: tab.is_checked("Post it for practice") }
}

fn fill_in(tab: BrowserTab, form: Form) {
  for i, label in labels { tab.type(label, form.texts[i]) }
  if tab.is_checked("Post it for practice") != form.is_posted { tab.click("Post it for practice") }
}

const cube = Form {
  texts: ["Cube", "Find the cube\nof two.", "8", "7", "eight\nVIII", "Double it twice."],
  is_posted: false,
}

// Every tab that `open_tab` opens is on the same device.
fn signs_in(name: Str, address: Str) -> BrowserTab {
  tab = open_tab(address)
  sign_in_by_form(tab, name, "a-password")
  tab
}

test "a new problem outlasts a closed tab, a day and a link, until it's saved" {
  play(() => {
    tess = new_teacher()
    sums = add_family(tess, "Sums")
    address = "/families/{sums}/new-problem"
    first = signs_in("tess", address)
    fill_in(first, cube)
    first.close()
    wait(25h)
    second = open_tab(address)
    expect form_in(second) == cube

    second.click("Problems")
    second.close()
    tab = open_tab("/families")
    tab.click("Sums")
    tab.click("Add a problem")
    expect form_in(tab) == cube

    tab.click("Save")
    expect tess.send(Server.problems.list()).map(it => (it.title, it.family, it.is_posted))
      == [("Cube", "Sums", false)]
    tab.click("Sums")
    tab.click("Add a problem")
    expect form_in(tab) == Form {}
  })
}

test "an edit outlasts a day in the background, until Cancel or signing out" {
  play(() => {
    (_, ann, party) = small_school()
    _ = new_teacher("tom")
    address = "/problems/{party}/edit"
    tab = signs_in("tess", address)
    tab.type("Title", "Cube")
    tab.hide()
    wait(25h)
    tab.show()
    tab.reload()
    expect tab.value("Title") == "Cube" and look_at(ann, party).title == "Party"

    tab.click("Cancel")
    tab.click("Edit")
    expect tab.value("Title") == "Party"

    tab.type("Title", "Cube")
    for name in ["tom", "tess"] {
      tab.click("Sign out")
      sign_in_by_form(tab, name, "a-password")
      tab.visit(address)
      expect tab.value("Title") == "Party" and not tab.screen().contains("Cube")
    }
  })
}
