import test_tabs { css }
import server/scenarios
import ./helpers { add_family, add_problem, joined, new_teacher, signed_in }
import ./main { play }

test "a new site has no families, and only teachers may look" with scenarios, test_tabs {
  play(() => {
    expect signed_in("admin").open_tab("/").is_visible("There are no families yet.")
    expect joined("ann").send(Server.families.list()) fails e and e.kind is :forbidden
  })
}

test "two families can't have the same name, however it's capitalized" with scenarios {
  play(() => {
    tess = new_teacher()
    (_, games) = (add_family(tess, "Handshakes"), add_family(tess, "Games"))
    expect add_family(tess, "handshakes ") fails e and e.message == "Another family has that name."
    expect add_family(tess, "Handshakes\u{200b}") fails e and e.kind is :invalid
    saved = tess.send(Server.families.one(games)).details
    renamed = Edit.of(saved, Details { ..saved, name: "HANDSHAKES" })
    expect tess.send(Server.families.update(games, renamed)) fails e and e.kind is :invalid
    _ = tess.send(Server.families.update(games, Edit.of(saved, Details { ..saved, name: "GAMES" })))
  })
}

test "only an empty family can be deleted" with scenarios {
  play(() => {
    tess = new_teacher()
    (hands, games) = (add_family(tess, "Handshakes"), add_family(tess, "Games"))
    _ = add_problem(tess, hands, "Party")
    expect tess.send(Server.families.delete(hands)) fails e and e.message.contains("has problems")
    tess.send(Server.families.delete(games))
    expect tess.send(Server.families.list()).map(family => family.id) == [hands]
  })
}

test "a teacher adds a family, renames it and deletes it" with scenarios, test_tabs {
  play(() => {
    tab = new_teacher().open_tab("/")
    tab.click("New family")
    tab.type("Name", "Handshakes")
    tab.type("Topic", "Counting")
    tab.click("Add family")
    tab.click("Rename")
    tab.type("Name", "Pairs")
    tab.click("Save")
    expect tab.texts(css("hgroup > *")) == ["Pairs", "Counting"]
    tab.click("Delete")
    expect tab.is_visible("There are no families yet.")
  })
}

test "families are listed by name with their problems, and can be searched"
    with scenarios, test_tabs {
  play(() => {
    tess = new_teacher()
    (hands, games) = (add_family(tess, "Handshakes"), add_family(tess, "Games", "Logic"))
    _ = (add_problem(tess, hands, "Party", 3), add_problem(tess, games, "Nim", 1, is_posted: false))
    tab = tess.open_tab("/families")
    expect tab.texts(css(".family h2, .family li > *"))
      == ["Games", "Nim", "Hidden", "1 point", "Handshakes", "Party", "3 points"]
    tab.type("Search", "party")
    expect tab.texts(css(".family h2")) == ["Handshakes"]
  })
}
