import test_tabs { css }
import server/scenarios
import ./helpers { add_family, add_problem, gives_up, invited, new_student, new_teacher, solves }
import ./main { play }
import ./people

test "the standings share places, and leave out leavers and those with no points"
    with scenarios, test_tabs {
  play(() => {
    tess = new_teacher()
    hands = add_family(tess, "Handshakes")
    [two, three, five] = [2, 3, 5].map(points => add_problem(tess, hands, "P", points)) else never
    [ann, bo, cy, di] = ["ann", "bo", "cy", "di"].map(name => new_student(name)) else never
    expect bo.open_tab("/standings").is_visible("Nobody has earned any points yet.")

    solves(ann, two)
    gives_up(ann, five)
    solves(bo, two)
    solves(bo, three)
    solves(cy, five)
    gives_up(di, five)
    (leaver, leaver_id) = invited("ed")
    solves(leaver, five)
    tess.send(Server.people.set_disabled(leaver_id, true))

    expect bo.open_tab("/standings").texts(css("td")).chunks(4).map(row => row.join(" "))
      == ["1 bo You 2 5", "1 cy 1 5", "3 ann 1 2"]
  })
}
