import server/scenarios
import ./helpers { add_family, add_problem, content, edit_problem, teacher }
import ./main { play }
import ./families

test "a problem isn't edited or deleted from a screen that's out of date" with scenarios {
  play(() => {
    (tess, tom) = (teacher(), teacher("tom"))
    party = add_problem(tess, add_family(tess, "Handshakes"), "Party")
    seen = tess.send(Server.problems.one(party))
    expect seen.content == content("Party") and seen.family == "Handshakes"

    edit_problem(tom, party, it => it.answer = "46")
    stale_edit = Edit.of(seen.content, Content { ..seen.content, answer: "47" })
    expect tess.send(Server.problems.update(party, stale_edit)) fails e
      and e.code == "changed_elsewhere"
    expect tess.send(Server.problems.delete(Seen.of(seen))) fails e
      and e.code == "changed_elsewhere"

    tess.send(Server.problems.delete(Seen.of(tess.send(Server.problems.one(party)))))
    expect tess.send(Server.problems.list()).is_empty()
  })
}

test "a problem can't be added to a family that has just gone" with scenarios {
  play(() => {
    tess = teacher()
    hands = add_family(tess, "Handshakes")
    tess.send(Server.families.delete(hands))
    expect add_problem(tess, hands, "Party") fails e and e.message.contains("has been deleted")
  })
}
