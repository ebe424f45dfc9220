// These read back what teachers are shown of students' work.
import test_tabs { BrowserTab, css }
import server/scenarios
import ./helpers {
  add_family, add_problem, answers, gives_up, gives_up_and_opens, new_student, new_teacher, opens,
  solves, table_rows,
}
import ./main { play }

with scenarios, test_tabs

// Ann opens two solutions in one family. Bo and Cy open none.
fn teachers_tab(address: Str) -> BrowserTab {
  (tess, ann, bo, cy) = (new_teacher(), new_student("ann"), new_student("bo"), new_student("cy"))
  hands = add_family(tess, "Handshakes")
  (party, league) = (add_problem(tess, hands, "Party", 3), add_problem(tess, hands, "League", 4))
  solves(ann, party)
  opens(ann, party)
  gives_up_and_opens(ann, league)
  solves(bo, party)
  gives_up(bo, league)
  for guess in ["90", "100"] { _ = answers(cy, party, guess) }
  gives_up(cy, league)
  tess.open_tab(address)
}

test "a teacher sees how each problem has gone" {
  play(() => {
    tab = teachers_tab("/problems")
    expect table_rows(tab)
      == ["Party|Handshakes|Counting|3|2|0|1", "League|Handshakes|Counting|4|0|3|1"]
    tab.click("Party")
    expect table_rows(tab)
      == ["ann|Solved|0||Mar 1, 2027", "bo|Solved|0||No", "cy|Still trying|2|90 · 100|No"]
    tab.click("Handshakes")
    expect tab.is_visible("Seen by 1 student")
    expect tab.texts(css(".exposures div > *")) == ["ann", "Opened “Party” on Mar 1, 2027"]
  })
}

test "a teacher sees each student's record, and puts them in classes" {
  play(() => {
    tab = teachers_tab("/students")
    tab.click("Select ann")
    tab.click("Select cy")
    tab.click("Set class")
    tab.type("Class name", " 9B ")
    tab.click("Save")
    expect table_rows(tab) == ["|ann|9B|3|1|1|1", "|bo||3|1|1|0", "|cy|9B|0|0|1|0"]

    tab.click("ann")
    expect tab.is_visible("9B · 3 points")
    expect table_rows(tab) == ["Party|Solved|0||Mar 1, 2027", "League|Gave up|0||Mar 1, 2027"]
    expect tab.texts(css(".exposures a")) == ["Handshakes"]
  })
}
