import test_tabs { BrowserTab, css }
import server/scenarios { becomes_true, wait }
import ./helpers {
  add_family, add_problem, gives_up, gives_up_and_opens, id_of, look_at, moves, new_student,
  new_teacher, race,
}
import ./main { play }
import ./practice
import ./rows { UserName }
import ./students
import ./people

with scenarios

test "a moved problem takes its openers along, and leaves them exposed where it was"
    with test_tabs {
  play(() => {
    (tess, ann, bo) = (new_teacher(), new_student("ann"), new_student("bo"))
    (hands, games) = (add_family(tess, "Handshakes"), add_family(tess, "Games"))
    (party, league) = (add_problem(tess, hands, "Party"), add_problem(tess, hands, "League"))
    nim = add_problem(tess, games, "Nim")
    gives_up_and_opens(ann, league)
    gives_up_and_opens(bo, party)

    tab = tess.open_tab("/problems/{league}")
    tab.click("Move")
    tab.type("Move to", "Gam")
    tab.click(css("[role=option]", text: "Games"))
    tab.click("Move it")
    expect tab.texts(css(".back")) == ["Games"]
    expect look_at(ann, nim).has_seen_family and look_at(ann, party).has_seen_family
    expect not look_at(bo, nim).has_seen_family and look_at(bo, party).has_seen_family
  })
}

test "a merge keeps everyone exposed, even by a problem that has left" with test_tabs {
  play(() => {
    (tess, ann, bo) = (new_teacher(), new_student("ann"), new_student("bo"))
    (hands, games) = (add_family(tess, "Handshakes"), add_family(tess, "Games"))
    (party, league) = (add_problem(tess, hands, "Party"), add_problem(tess, hands, "League"))
    gives_up_and_opens(ann, league)
    gives_up_and_opens(bo, add_problem(tess, games, "Nim"))
    moves(tess, league, add_family(tess, "Sport"))

    tab = tess.open_tab("/families/{hands}")
    tab.click("Merge")
    tab.type("Merge into", "Gam")
    expect tab.texts(css("[role=option]")) == ["Games"]
    tab.click(css("[role=option]"))
    tab.click("Merge them")
    expect tab.address() == "/families/{games}"
    expect tab.texts(css(".problem-links a")) == ["Party", "Nim"]
    expect look_at(ann, party).has_seen_family and look_at(bo, party).has_seen_family
    expect moves(tess, league, hands) fails e and e.message.contains("merged into another")
  })
}

test "a family isn't merged into itself, or with problems that the teacher hasn't seen" {
  play(() => {
    tess = new_teacher()
    (hands, games) = (add_family(tess, "Handshakes"), add_family(tess, "Games"))
    seen = Seen.of(tess.send(Server.families.one(hands)))
    expect tess.send(Server.regrouping.merge(seen, hands)) fails e and e.kind is :invalid
    _ = add_problem(tess, hands, "Party")
    expect tess.send(Server.regrouping.merge(seen, games)) fails e and e.code == "changed_elsewhere"
  })
}

test "a student who opens a solution while its problem is moved is exposed to where it ends up" {
  play(() => {
    (tess, ann) = (new_teacher(), new_student("ann"))
    (hands, games) = (add_family(tess, "Handshakes"), add_family(tess, "Games"))
    party = add_problem(tess, hands, "Party")
    gives_up(ann, party)
    opening = Server.practice.open_solution(party)
    moving = Server.regrouping.move_problem(party, Seen.of(hands), games, Seen.of([]))
    _ = simulate(only: [], () => race(ann.new_call(opening), tess.new_call(moving)))
    expect look_at(ann, party).family == "Games" and look_at(ann, party).has_seen_family
  })
}

fn pick_family(tab: BrowserTab, name: Str) {
  tab.type("Move to", name.first_bytes(3))
  tab.click(css("[role=option]", text: name))
}

fn warning(tab: BrowserTab) -> List<Text> { tab.texts(css("dialog .warning p")) }

fn warning_of(names: Str) -> List<Text> {
  [
    "{names} will count as new to this problem, despite having seen “Handshakes”.",
    "If it's a near twin, it should stay where it is, or the families should be merged.",
  ]
}

test "before a move, the teacher is told just who would count as new to the problem"
    with test_tabs {
  play(() => {
    (tess, ann, bo, cy) = (new_teacher(), new_student("ann"), new_student("bo"), new_student("cy"))
    (hands, graphs) = (add_family(tess, "Handshakes"), add_family(tess, "Graphs"))
    (party, league) = (add_problem(tess, hands, "Party"), add_problem(tess, hands, "League"))
    bridges = add_problem(tess, graphs, "Bridges")
    _ = add_family(tess, "Sport")
    gives_up_and_opens(ann, party)
    gives_up_and_opens(bo, league)
    for id in [party, bridges] { gives_up_and_opens(cy, id) }

    tab = tess.open_tab("/problems/{league}")
    tab.click("Move")
    expect warning(tab) == []
    pick_family(tab, "Sport")
    expect warning(tab) == warning_of("ann, cy")
    pick_family(tab, "Graphs")
    expect warning(tab) == warning_of("ann")
    tab.click("Cancel")
    expect look_at(bo, league).family == "Handshakes" and not look_at(bo, bridges).has_seen_family

    tab.click("Move")
    pick_family(tab, "Graphs")
    tab.click("Move it")
    expect [ann, bo, cy].map(it => look_at(it, bridges).has_seen_family) == [false, true, true]

    tab.click("Move")
    pick_family(tab, "Handshakes")
    expect warning(tab) == []
    tab.click("Move it")
    expect tab.texts(css(".back")) == ["Handshakes"]
  })
}

test "the warning leaves out those who have left, and tells namesakes apart" with test_tabs {
  play(() => {
    tess = new_teacher()
    (hands, _) = (add_family(tess, "Handshakes"), add_family(tess, "Graphs"))
    (party, twin) =
      (add_problem(tess, hands, "Party"), add_problem(tess, hands, "Twin", is_posted: false))
    for name in ["ann", "bo"] { gives_up_and_opens(new_student(name), party) }
    _ = new_student("cy")
    tess.send(Server.people.set_disabled(id_of(tess, "bo"), true))
    _ = tess.send(Server.students.rename(id_of(tess, "cy"), calls.Edit<UserName>.of("cy", "Ann")))

    tab = tess.open_tab("/problems/{twin}")
    tab.click("Move")
    tab.type("Move to", "Graphs")
    expect warning(tab) == warning_of("ann (ann@example.com)")
    tab.press("tab")
    expect warning(tab) == warning_of("ann (ann@example.com)")
  })
}

type Timing = warning_is_late | opened_before_press | opened_after_press

test "a problem isn't moved until the teacher has had the chance to read the warning"
    with test_tabs {
  timing = Timing.all[each(0..3)]
  play(() => {
    (tess, ann) = (new_teacher(), new_student("ann"))
    (hands, _) = (add_family(tess, "Handshakes"), add_family(tess, "Graphs"))
    (party, league) = (add_problem(tess, hands, "Party"), add_problem(tess, hands, "League"))
    tab = tess.open_tab("/problems/{league}")
    tab.click("Move")
    if timing is :warning_is_late {
      gives_up_and_opens(ann, party)
      tab.set_network(:late_reply(5s), only: "/_calls/regrouping/newly_fresh")
    }

    pick_family(tab, "Graphs")
    expect warning(tab) == []
    if timing is :opened_before_press {
      gives_up_and_opens(ann, party)
      expect becomes_true(15s, () => warning(tab) == warning_of("ann"))
    }

    if timing is :opened_after_press { tab.set_network(:late_request(2s)) }
    tab.click("Move it")
    if timing is :opened_after_press { gives_up_and_opens(ann, party) }
    wait(15s)
    expect look_at(ann, league).family == "Handshakes" and warning(tab) == warning_of("ann")
    expect tab.has_text(css("dialog"), "try again")
    tab.click("Move it")
    expect look_at(ann, league).family == "Graphs"
  })
}
