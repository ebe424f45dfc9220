import test_tabs { css }
import server/scenarios
import ./helpers {
  add_contest, add_family, add_problem, gives_up_and_opens, new_student, new_teacher, small_school,
}
import ./main { play }

test "a teacher picks problems from the ranking, orders them, and sees the paper"
    with scenarios, test_tabs {
  play(() => {
    tess = new_teacher()
    hands = add_family(tess, "Handshakes")
    party = add_problem(tess, hands, "Party", 1)
    for name in ["ann", "bo"] { gives_up_and_opens(new_student(name), party) }
    _ = add_problem(tess, hands, "League", 2, is_posted: false)
    _ = add_problem(tess, add_family(tess, "Games"), "Nim", 4, is_posted: false)

    tab = tess.open_tab("/contests/{add_contest(tess)}")
    tab.click("ann")
    for title in ["Party", "League", "Nim"] { tab.click("Put {title} on the paper") }
    tab.click("Paper (3)")
    expect tab.is_visible("7 points in all") and tab.count(css(".solution")) == 0
    expect tab.texts(css(".ordered > *")) == [
      "Party", "Family seen by 1 entrant", "Posted for practice", "Same family as another here",
      "League", "Family seen by 1 entrant", "Same family as another here", "Nim",
    ]

    tab.click("Take off League")
    tab.press_in("Move Nim", "space")
    tab.press("arrowup")
    tab.press("space")
    expect tab.texts(css(".question > h2")) == ["Problem 1 (4 points)", "Problem 2 (1 point)"]
    tab.click("Include the solutions")
    expect tab.texts(css(".solution .prose"))
      == ["The trick of Nim is to halve.", "The trick of Party is to halve."]
  })
}

test "a problem is on a paper once, and can't be deleted while it's there" with scenarios {
  play(() => {
    (tess, _, party) = small_school()
    spring = add_contest(tess)
    for _ in 0..2 { tess.send(Server.papers.set_chosen(spring, party, true)) }
    expect tess.send(Server.papers.one(spring)).chosen.size == 1

    deleting = Server.problems.delete(calls.Seen.of(tess.send(Server.problems.one(party))))
    expect tess.send(deleting) fails e
      and e.message == "Take it off the paper for “Spring round” first."
    tess.send(Server.papers.set_chosen(spring, party, false))
    expect tess.send(Server.papers.reorder(spring, party, none)) fails e
      and e.message.contains("taken off")
    tess.send(deleting)
    expect tess.send(Server.papers.set_chosen(spring, party, true)) fails e and e.kind is :not_found
  })
}
