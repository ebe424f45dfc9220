import test_tabs { css }
import server/scenarios
import ./helpers {
  add_family, add_problem, answers, edit_problem, gives_up, gives_up_and_opens, new_student,
  new_teacher, solves,
}
import ./main { play }

with scenarios, test_tabs

test "a student sees their own totals and progress, and nothing that's hidden" {
  play(() => {
    (tess, ann, bo) = (new_teacher(), new_student("ann"), new_student("bo"))
    expect ann.open_tab("/").is_visible("Your teachers haven't posted any problems yet.")
    (hands, games) = (add_family(tess, "Handshakes"), add_family(tess, "Games", "Logic"))
    solves(ann, add_problem(tess, hands, "Party", 1))
    gives_up_and_opens(ann, add_problem(tess, hands, "League", 2))
    _ = answers(ann, add_problem(tess, hands, "Toasts", 4), "90")
    gives_up(ann, add_problem(tess, games, "Nim", 8))
    gives_up_and_opens(bo, add_problem(tess, games, "Hex", 16))
    withdrawn = add_problem(tess, add_family(tess, "Secret"), "Withdrawn", 32)
    solves(ann, withdrawn)
    edit_problem(tess, withdrawn, it => it.is_posted = false)

    tab = ann.open_tab("/")
    expect tab.texts(css(".stats dd")) == ["33", "2", "20", "1 of 2"]
    expect tab.texts(css(".family h2, .family a, .family small, .family footer")) == [
      "Games", "Nim", "Gave up", "Hex", "16 points",
      "Handshakes", "Party", "Earned 1", "League", "Gave up", "Toasts", "Started · 4 points",
      "You've seen a solution in this family.",
    ]

    tab.click("Only unfinished")
    expect tab.texts(css(".family a")) == ["Hex", "Toasts"]
    tab.type("Search", "logic")
    expect tab.texts(css(".family a")) == ["Hex"]
  })
}
