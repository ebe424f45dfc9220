import test_tabs { css }
import server/scenarios
import ./helpers { add_family, add_problem, content, edit_problem, new_teacher }
import ./main { play }
import ./families

test "a problem isn't edited or deleted from a screen that's out of date" with scenarios {
  play(() => {
    (tess, tom) = (new_teacher(), new_teacher("tom"))
    party = add_problem(tess, add_family(tess, "Handshakes"), "Party")
    seen = tess.send(Server.problems.one(party))
    expect seen.content == content("Party") and seen.family == "Handshakes"

    edit_problem(tom, party, it => it.answer = "46")
    stale_edit = Edit.of(seen.content, Content { ..seen.content, answer: "47" })
    expect tess.send(Server.problems.update(party, stale_edit)) fails e
      and e.code == "changed_elsewhere"
    expect tess.send(Server.problems.delete(Seen.of(seen))) fails e
      and e.code == "changed_elsewhere"

    tess.send(Server.problems.delete(Seen.of(tess.send(Server.problems.one(party)))))
    expect tess.send(Server.problems.list()).is_empty()
  })
}

test "a problem can't be added to a family that has just gone" with scenarios {
  play(() => {
    tess = new_teacher()
    hands = add_family(tess, "Handshakes")
    tess.send(Server.families.delete(hands))
    expect add_problem(tess, hands, "Party") fails e and e.message.contains("has been deleted")
  })
}

test "a teacher writes a problem with a preview, hides it, and deletes it"
    with scenarios, test_tabs {
  play(() => {
    tess = new_teacher()
    tab = tess.open_tab("/families/{add_family(tess, "Powers")}")
    tab.click("Add a problem")
    tab.type("Title", "Cube")
    tab.type("Problem", "Find $2^3$.")
    tab.type("Answer", "8")
    tab.type("Worked solution", "Double twice.")
    expect tab.texts(css(".statement msup > mn")) == ["2", "3"]

    tab.type("Points", "500")
    tab.click("Save")
    expect tab.is_visible("Choose from 1 to 100 points.") and tab.value("Title") == "Cube"
    tab.type("Points", "2")
    tab.click("Save")
    expect tab.texts(css("hgroup > *"))[..2] == ["Cube", "2 points · Posted for practice"]
    expect tab.texts(css(".solution p")) == ["Double twice.", "Answer: 8"]

    tab.click("Edit")
    tab.click("Post it for practice")
    tab.click("Save")
    expect tab.is_visible("2 points · Hidden from students")

    tab.click("Delete")
    tab.click("Delete it")
    expect tab.is_visible("It has no problems yet.")
  })
}

test "a problem is started from the table, in a new family or an old one"
    with scenarios, test_tabs {
  play(() => {
    tab = new_teacher().open_tab("/problems")
    tab.click("New problem")
    tab.click("Start a new family")
    tab.type("Name", "Powers")
    tab.type(css("[list=topics]"), "Algebra")
    tab.click("Add family")
    expect tab.is_visible("New problem in Powers")

    tab.visit("/problems")
    tab.click("New problem")
    tab.type("Its family", "Pow")
    tab.click(css("[role=option]"))
    tab.click("Continue")
    expect tab.is_visible("New problem in Powers")
  })
}
