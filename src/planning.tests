// A teacher plans a contest through the page.
import test_tabs { css }
import server/scenarios { TestClient, becomes_true, wait }
import ./helpers {
  add_contest, add_family, add_problem, edit_problem, gives_up_and_opens, holds_on_paper, id_of,
  invited, new_student, new_teacher, opens, planned_contest, ranked_rows, small_school, solves,
}
import ./main { play }
import ./papers
import ./students

with scenarios, test_tabs

test "ticking entrants ranks the families, and names who has seen each" {
  play(() => {
    tess = new_teacher()
    [ann, bo, cy, di] = ["ann", "bo", "cy", "di"].map(name => new_student(name)) else never
    (ages, balls) = (add_family(tess, "Ages", "Algebra"), add_family(tess, "Balls"))
    _ = add_family(tess, "Empty")
    twins = add_problem(tess, ages, "Twins")
    gives_up_and_opens(ann, twins)
    gives_up_and_opens(bo, twins)
    for title in ["Red", "Blue"] { gives_up_and_opens(ann, add_problem(tess, balls, title)) }
    solves(cy, add_problem(tess, add_family(tess, "Coins"), "Heads"))
    gives_up_and_opens(di, add_problem(tess, add_family(tess, "Dice"), "Sixes"))

    tab = tess.open_tab("/contests/{add_contest(tess)}")
    expect tab.is_visible("Tick the entrants, and the families will be ranked here.")
    for name in ["ann", "bo", "cy"] { tab.click(name) }
    expect tab.is_visible("3 of 4 students")
    expect ranked_rows(tab) == [
      "1|Dice|3 of 3 fresh|No entrant has opened a solution.",
      "1|Coins|3 of 3 fresh|No entrant has opened a solution.|Unlocked, but not opened, by cy",
      "3|Balls|2 of 3 fresh|Seen by ann",
      "4|Ages|1 of 3 fresh|Seen by ann, bo",
    ]
    expect tab.attribute(css(".ranked:last-child .bar > div"), "style")?.contains("33%") == true

    tab.click("ann")
    tab.type("Topic", "Algebra")
    expect ranked_rows(tab) == ["4|Ages|1 of 2 fresh|Seen by bo"]
  })
}

test "the ranking names the fresh entrants who have sat a family, and the paper counts them all" {
  play(() => {
    (tess, ann, party) = small_school()
    ids = [id_of(tess, "ann"), invited("bo").1, invited("cy").1]
    twins = add_problem(tess, add_family(tess, "Ages"), "Twins")
    _ = add_problem(tess, add_family(tess, "Games"), "Nim")
    gives_up_and_opens(ann, party)
    for title in ["Fall", "Winter"] {
      holds_on_paper(tess, planned_contest(tess, title, ids[..2], [party, twins]))
    }

    tab = tess.open_tab("/contests/{planned_contest(tess, "Spring", ids, [party])}")
    expect ranked_rows(tab) == [
      "1|Games|3 of 3 fresh|No entrant has opened a solution.",
      "1|Ages|3 of 3 fresh|No entrant has opened a solution.|Sat in a contest by ann, bo",
      "3|Handshakes|2 of 3 fresh|Seen by ann|Sat in a contest by bo",
    ]

    tab.click("Paper (1)")
    expect tab.texts(css(".ordered > small"))
      == ["Family seen by 1 entrant", "Family sat by 2 entrants", "Posted for practice"]
  })
}

test "a teacher reads a problem's statement and points in the ranking" {
  play(() => {
    tess = new_teacher()
    hands = add_family(tess, "Handshakes")
    for (title, points) in [("Party", 5), ("League", 2)] {
      edit_problem(
        tess,
        add_problem(tess, hands, title, points),
        it => it.statement = "About {title}.",
      )
    }

    tab = tess.open_tab("/contests/{planned_contest(tess, "Spring", [invited("ann").1], [])}")
    tab.click("Read Party")
    expect tab.texts(css(".reading > *")) == ["Party (5 points)", "About Party."]
    tab.click("Read League")
    expect tab.texts(css(".reading > *")) == ["League (2 points)", "About League."]
    tab.click("Read League")
    expect tab.count(css(".reading")) == 0 and tab.is_visible("Paper (0)")
  })
}

test "the ranking follows a student who opens a solution meanwhile" {
  play(() => {
    (tess, ann, party) = small_school()
    solves(ann, party)
    tab = tess.open_tab("/contests/{add_contest(tess)}")
    tab.click("ann")
    opens(ann, party)
    expect becomes_true(15s, () => ranked_rows(tab) == ["1|Handshakes|0 of 1 fresh|Seen by ann"])
  })
}

test "a whole class is ticked at once, and a tick that can't be saved goes back" {
  play(() => {
    tess = new_teacher()
    ids = ["ann", "bo", "cy"].map(name => invited(name).1)
    tess.send(Server.students.set_class([ids[0], ids[2]], "9B"))
    tab = tess.open_tab("/contests/{add_contest(tess)}")
    tab.click("9B")
    expect ["ann", "bo", "cy"].map(name => tab.is_checked(name)) == [true, false, true]

    tab.set_network(:offline)
    tab.click("bo")
    expect tab.is_checked("bo")
    wait(1m)
    expect not tab.is_checked("bo") and tab.is_visible("2 of 3 students")
  })
}

test "a search narrows the students to tick, and leaves the others' ticks alone" {
  play(() => {
    tess = new_teacher()
    ids = ["ann", "bo", "cy"].map(name => invited(name).1)
    tess.send(Server.students.set_class(ids[1..], "9B"))
    tab = tess.open_tab("/contests/{planned_contest(tess, "Spring", ids[..1], [])}")
    tab.type("Find a student", "9b")
    expect tab.texts(css(".classes label")) == ["9B", "bo", "cy"]
    tab.click("bo")
    tab.type("Find a student", "zed")
    expect tab.is_visible("No student matches that.") and tab.is_visible("2 of 3 students")

    tab.type("Find a student", "")
    expect ["ann", "bo", "cy"].map(name => tab.is_checked(name)) == [true, true, false]
    expect tab.texts(css(".classes label")) == ["9B", "bo", "cy", "Not in a class", "ann"]
  })
}

test "contests are listed by date, and today's isn't past" {
  play(() => {
    tess = new_teacher()
    for (title, date) in [
      ("Someday", ""), ("May", "2027-05-01"), ("Yesterday", "2027-02-28"), ("Today", "2027-03-01"),
    ] {
      _ = add_contest(tess, title, date)
    }

    expect tess.open_tab("/contests").texts(css("h2"))
      == ["Today", "May", "Someday", "Past contests", "Yesterday"]
  })
}

test "a teacher plans a contest, gives it a date that has passed, and deletes it" {
  play(() => {
    tab = new_teacher().open_tab("/contests")
    tab.click("Plan a contest")
    tab.type("Title", "Winter round")
    tab.click("Start planning")
    tab.click("Edit")
    tab.type("Date, if you know it", "2027-01-15")
    tab.click("Save")
    expect tab.is_visible("January 15, 2027") and tab.has_text(css(".alert"), "date has passed")
    tab.click("Delete")
    tab.click("Delete it")
    expect tab.is_visible("No contest is being planned.") and not tab.is_visible("Winter round")
  })
}

test "a contest isn't deleted unseen after another teacher has swapped a problem" {
  play(() => {
    ((tess, _, party), tom) = (small_school(), new_teacher("tom"))
    (spring, nim) = (add_contest(tess), add_problem(tess, add_family(tess, "Games"), "Nim"))
    tess.send(Server.papers.set_chosen(spring, party, true))
    tab = tess.open_tab("/contests/{spring}")
    tab.click("Delete")
    tom.send(Server.papers.set_chosen(spring, party, false))
    tom.send(Server.papers.set_chosen(spring, nim, true))
    tab.click("Delete it")
    expect tom.send(Server.contests.list()).size == 1
  })
}

// She sees the first student, and the first problems in their order. He may keep the numbers of
// both.
test "a contest isn't deleted unseen, whatever another teacher does to its entrants and paper" {
  set_time_limit(2m)
  choices: List<List<Int>> = [[], [0], [1], [0, 1], [1, 0]]
  (entrants, paper) = (choices[each(0..4)], choices[each(0..5)])
  play(() => {
    (tess, tom) = (new_teacher(), new_teacher("tom"))
    (spring, games) = (add_contest(tom), add_family(tom, "Games"))
    student_ids = ["ann", "bo"].map(name => invited(name).1)
    problem_ids = ["Nim", "Hex"].map(title => add_problem(tom, games, title))
    fill_contest(tom, spring, student_ids[..1], problem_ids[..paper.size])

    tab = tess.open_tab("/contests/{spring}")
    tab.click("Delete")
    fill_contest(tom, spring, entrants.map(i => student_ids[i]), paper.map(i => problem_ids[i]))
    tab.click("Delete it")

    is_as_she_saw = entrants == [0] and paper.first() != 1
    expect tom.send(Server.contests.list()).is_empty() == is_as_she_saw
  })
}

// Makes only the changes that are needed.
fn fill_contest(teacher: TestClient, id: Str, entrant_ids: [Text], paper: [Text]) {
  saved = teacher.send(Server.planning.plan(id))
  leavers = saved.entrant_ids.filter(it => not entrant_ids.has(it))
  teacher.send(Server.contests.set_entered(id, leavers, false))
  teacher.send(Server.contests.set_entered(id, entrant_ids, true))
  for problem_id in saved.paper + paper {
    teacher.send(Server.papers.set_chosen(id, problem_id, paper.has(problem_id)))
  }

  if paper is [first, second] { teacher.send(Server.papers.reorder(id, first, second)) }
}
