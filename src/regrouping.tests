import tasks
import test_tabs { css }
import server/scenarios { TestClient }
import ./helpers {
  add_family, add_problem, gives_up, gives_up_and_opens, look_at, new_student, new_teacher,
}
import ./main { play }
import ./practice
import ./problems

with scenarios

fn moves(tess: TestClient, id: Str, target_id: Str) {
  seen = Seen.of(tess.send(Server.problems.one(id)).family_id)
  tess.send(Server.regrouping.move_problem(id, seen, target_id))
}

test "a moved problem takes its openers along, and leaves them exposed where it was"
    with test_tabs {
  play(() => {
    (tess, ann, bo) = (new_teacher(), new_student("ann"), new_student("bo"))
    (hands, games) = (add_family(tess, "Handshakes"), add_family(tess, "Games"))
    (party, league) = (add_problem(tess, hands, "Party"), add_problem(tess, hands, "League"))
    nim = add_problem(tess, games, "Nim")
    gives_up_and_opens(ann, league)
    gives_up_and_opens(bo, party)

    tab = tess.open_tab("/problems/{league}")
    tab.click("Move")
    tab.type("Move to", "Gam")
    tab.click(css("[role=option]", text: "Games"))
    tab.click("Move it")
    expect tab.texts(css(".back")) == ["Games"]
    expect look_at(ann, nim).has_seen_family and look_at(ann, party).has_seen_family
    expect not look_at(bo, nim).has_seen_family and look_at(bo, party).has_seen_family
  })
}

test "a merge keeps everyone exposed, even by a problem that has left" with test_tabs {
  play(() => {
    (tess, ann, bo) = (new_teacher(), new_student("ann"), new_student("bo"))
    (hands, games) = (add_family(tess, "Handshakes"), add_family(tess, "Games"))
    (party, league) = (add_problem(tess, hands, "Party"), add_problem(tess, hands, "League"))
    gives_up_and_opens(ann, league)
    gives_up_and_opens(bo, add_problem(tess, games, "Nim"))
    moves(tess, league, add_family(tess, "Sport"))

    tab = tess.open_tab("/families/{hands}")
    tab.click("Merge")
    tab.type("Merge into", "Gam")
    expect tab.texts(css("[role=option]")) == ["Games"]
    tab.click(css("[role=option]"))
    tab.click("Merge them")
    expect tab.address() == "/families/{games}"
    expect tab.texts(css(".problem-links a")) == ["Party", "Nim"]
    expect look_at(ann, party).has_seen_family and look_at(bo, party).has_seen_family
    expect moves(tess, league, hands) fails e and e.message.contains("merged into another")
  })
}

test "a family isn't merged into itself, or with problems that the teacher hasn't seen" {
  play(() => {
    tess = new_teacher()
    (hands, games) = (add_family(tess, "Handshakes"), add_family(tess, "Games"))
    seen = Seen.of(tess.send(Server.families.one(hands)))
    expect tess.send(Server.regrouping.merge(seen, hands)) fails e and e.kind is :invalid
    _ = add_problem(tess, hands, "Party")
    expect tess.send(Server.regrouping.merge(seen, games)) fails e and e.code == "changed_elsewhere"
  })
}

test "a student who opens a solution while its problem is moved is exposed to where it ends up" {
  play(() => {
    (tess, ann) = (new_teacher(), new_student("ann"))
    (hands, games) = (add_family(tess, "Handshakes"), add_family(tess, "Games"))
    party = add_problem(tess, hands, "Party")
    gives_up(ann, party)
    simulate(only: [], () => {
      _ = tasks.map_index(2, i => {
        if i == 0 {
          ann.post_call(Server.practice.open_solution(party))
        } else {
          tess.post_call(Server.regrouping.move_problem(party, Seen.of(hands), games))
        }
      })
    })

    expect look_at(ann, party).family == "Games" and look_at(ann, party).has_seen_family
  })
}
