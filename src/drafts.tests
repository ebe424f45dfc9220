// An unsaved problem stays on its teacher's device until they save it, cancel or sign out.
import calls
import test_tabs { BrowserTab, css, open_tab }
import server/scenarios { day, wait }
import ./helpers {
  add_family, add_problem, edit_problem, look_at, new_teacher, sign_in_by_form, signed_in,
  small_school,
}
import ./main { play }
import ./problems
import ./regrouping
import ./families

with scenarios, test_tabs

const labels: [Str] = ["Title", "Problem", "Answer", "Points", "Also accept", "Worked solution"]

data Form { texts: List<Text> = ["", "", "", "5", "", ""], is_posted: Bool = true }

fn form_in(tab: BrowserTab) -> Form {
  Form { texts: labels.map(it => tab.value(it)), is_posted: tab.is_checked("Post it for practice") }
}

fn fill_in(tab: BrowserTab, form: Form) {
  for i, label in labels { tab.type(label, form.texts[i]) }
  if tab.is_checked("Post it for practice") != form.is_posted { tab.click("Post it for practice") }
}

const cube = Form {
  texts: ["Cube", "Find the cube\nof two.", "8", "7", "eight\nVIII", "Double it twice."],
  is_posted: false,
}

// Every tab that `open_tab` opens is on the same device.
fn signs_in(name: Str, address: Str) -> BrowserTab {
  tab = open_tab(address)
  sign_in_by_form(tab, name, "a-password")
  tab
}

test "a new problem outlasts a closed tab, a day and a link, until it's saved" {
  play(() => {
    tess = new_teacher()
    sums = add_family(tess, "Sums")
    address = "/families/{sums}/new-problem"
    first = signs_in("tess", address)
    fill_in(first, cube)
    first.close()
    wait(25h)
    second = open_tab(address)
    expect form_in(second) == cube

    second.click("Problems")
    second.close()
    tab = open_tab("/families")
    tab.click("Sums")
    tab.click("Add a problem")
    expect form_in(tab) == cube

    tab.click("Save")
    expect tess.send(Server.problems.list()).map(it => (it.title, it.family, it.is_posted))
      == [("Cube", "Sums", false)]
    tab.click("Sums")
    tab.click("Add a problem")
    expect form_in(tab) == Form {}
  })
}

test "an edit outlasts a day in the background, until Cancel or signing out" {
  set_time_limit(120s)
  play(() => {
    (_, ann, party) = small_school()
    _ = new_teacher("tom")
    address = "/problems/{party}/edit"
    tab = signs_in("tess", address)
    tab.type("Title", "Cube")
    tab.hide()
    wait(25h)
    tab.show()
    tab.reload()
    expect tab.value("Title") == "Cube" and look_at(ann, party).title == "Party"

    tab.click("Cancel")
    tab.click("Edit")
    expect tab.value("Title") == "Party"

    tab.type("Title", "Cube")
    for name in ["tom", "tess"] {
      tab.click("Sign out")
      sign_in_by_form(tab, name, "a-password")
      tab.visit(address)
      expect tab.value("Title") == "Party" and not tab.screen().contains("Cube")
    }
  })
}

type FieldIndex = Int where 0 <= it < 6
type SignOutFrom = the_editor | another_screen | another_tab

type Step =
  | fill(FieldIndex)
  | clear(FieldIndex)
  | switch_posting
  | follow_links
  | reload
  | close_for_a_day
  | close_until_the_session_ends(tom_comes: Bool)
  | save
  | cancel
  | sign_out(SignOutFrom)

type Steps = List<Step> where it.size <= 6

// Goes by links from any screen.
fn open_editor(tab: BrowserTab, is_new: Bool) {
  tab.click("Families")
  tab.click(if is_new { "Handshakes" } else { css(".problem-links li:first-child a") })
  tab.click(if is_new { "Add a problem" } else { "Edit" })
}

test "whatever a teacher does, the editor is as she left it until she saves, cancels or signs out" (
  is_new: Bool,
  steps: Steps,
) {
  set_time_limit(120s)
  play(() => {
    _ = small_school()
    _ = new_teacher("tom")
    var tab = signs_in("tess", "/")
    open_editor(tab, is_new)
    address = tab.address()
    var saved = form_in(tab), left = copy cube, has_been_away = false
    fill_in(tab, cube)

    for number, step in steps + [:close_for_a_day] {
      match step {
        :fill(i) => left.texts[i] = "{number + 11}"
        :clear(i) => left.texts[i] = ""
        :switch_posting => left.is_posted = not left.is_posted
        :follow_links => open_editor(tab, is_new)
        :reload => tab.reload()
        :close_for_a_day => {
          tab.close()
          wait(25h)
          tab = open_tab(address)
        }
        :close_until_the_session_ends(tom_comes) => {
          if has_been_away { continue }  // Twice could be longer than a draft is kept.
          has_been_away = true
          tab.close()
          wait(91 * day, jumps: 4)
          if tom_comes {
            toms = signs_in("tom", address)
            expect form_in(toms) == saved and not toms.screen().contains("You typed")
            toms.click("Sign out")
            toms.close()
          }

          tab = signs_in("tess", address)
        }
        :save => {
          tab.click("Save")
          is_complete = [0, 1, 2, 3, 5].all(i => not left.texts[i].is_empty())
          expect (tab.address() != address) == is_complete
          if is_complete {
            if is_new { left = copy saved } else { saved = copy left }
            open_editor(tab, is_new)
          }
        }
        :cancel => {
          tab.click("Cancel")
          left = copy saved
          open_editor(tab, is_new)
        }
        :sign_out(place) => {
          if place is :another_screen { tab.click("Problems") }
          used = if place is :another_tab { open_tab("/problems") } else { tab }
          used.click("Sign out")
          tab.close()
          if place is :another_tab { used.close() }
          left = copy saved
          tab = signs_in("tess", address)
        }
      }

      if step is :fill(_) | :clear(_) | :switch_posting { fill_in(tab, left) }
      expect form_in(tab) == left
    }
  })
}

test "a draft lasts the 180 days that README.md gives, and keeps a colleague's edit meanwhile" {
  play(() => {
    (_, _, party) = small_school()
    _ = new_teacher("tom")
    address = "/problems/{party}/edit"
    first = signs_in("tess", address)
    first.type("Title", "Cube")
    first.close()
    wait(180 * day, jumps: 4)
    edit_problem(signed_in("tom"), party, it => it.points = 9)
    tab = signs_in("tess", address)
    expect tab.value("Title") == "Cube" and tab.value("Points") == "9"
  })
}

test "signing out erases every tab's draft, even one whose save hasn't arrived" {
  play(() => {
    (_, _, party) = small_school()
    address = "/problems/{party}/edit"
    tab = signs_in("tess", address)
    tab.type("Title", "Cube")
    open_tab(address).type("Title", "Square")
    expect tab.stored_keys(:unsent).size == 2

    tab.type("Answer", "$8$")
    tab.set_network(each(:offline, :late_request(5s), :lost_reply(1)))
    tab.click("Save")
    tab.click("Sign out")
    wait(1m)
    tab.set_network(:ok)
    tab.visit(address)
    sign_in_by_form(tab, "tess", "a-password")
    expect tab.value("Title") == "Party" and tab.stored_keys(:unsent).is_empty()
  })
}

test "a draft can still be read once a colleague has merged its family or deleted its problem" {
  play(() => {
    (tom, is_new) = (new_teacher("tom"), each(true, false))
    (sums, twin) = (add_family(tom, "Sums"), add_family(tom, "Twin"))
    party = add_problem(tom, twin, "Party")
    _ = new_teacher()
    tab = signs_in("tess", "/families/{twin}/new-problem")
    if not is_new { tab.visit("/problems/{party}/edit") }
    fill_in(tab, cube)
    tab.click("Families")
    expect not tab.is_visible("Read the draft")

    if is_new {
      tom.send(Server.regrouping.merge(calls.Seen.of(tom.send(Server.families.one(twin))), sums))
    } else {
      tom.send(Server.problems.delete(calls.Seen.of(tom.send(Server.problems.one(party)))))
    }

    tab.reload()
    tab.click("Read the draft")
    for line in cube.texts.flat_map(it => it.lines().map(line => Text(line))) {
      expect tab.screen().contains(line)
    }

    tab.click("Discard")
    tab.click("Families")
    expect not tab.is_visible("Read the draft")
  })
}
