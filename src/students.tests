import tasks
import test_tabs { css }
import server/scenarios { TestClient, becomes_true }
import ./contests
import ./helpers {
  add_contest, add_family, add_problem, holds_on_paper, id_of, invited, joined, new_teacher, opens,
  planned_contest, ranked_rows, signed_in, small_school, solves, starts, table_rows,
}
import ./main { play }
import ./account
import ./people

with scenarios, test_tabs

fn renames(who: TestClient, id: Str, from: Str, to: Str) {
  _ = who.send(Server.students.rename(id, Edit<UserName>.of(from, to)))
}

test "a renamed student keeps their points, exposure, class and ticks" {
  play(() => {
    (tess, ann, party) = small_school()
    (ann_id, spring) = (id_of(tess, "ann"), add_contest(tess))
    solves(ann, party)
    opens(ann, party)
    tess.send(Server.students.set_class([ann_id], "9B"))
    tess.send(Server.contests.set_entered(spring, [ann_id], true))

    tab = tess.open_tab("/students/{ann_id}")
    tab.click("Rename")
    tab.type("Name", "Anna Day")
    tab.click("Save")
    expect tab.texts(css("h1")) == ["Anna Day"]
    tab.visit("/students")
    expect table_rows(tab) == ["|Anna Day|9B|5|1|0|1"]
    tab.visit("/contests/{spring}")
    expect tab.is_checked("Anna Day") and tab.is_visible("Seen by Anna Day")
    expect ann.send(Server.account.me()).name == "Anna Day"
  })
}

test "a new name has the same limits as on joining" {
  (name, is_allowed) =
    each(("", false), (" ", false), ("é".repeat(101), false), ("é".repeat(100), true))
  play(() => {
    (tess, (ann, ann_id)) = (new_teacher(), invited("ann"))

    // The page's types wouldn't let it send a bad name, so this edits the request.
    var call = tess.new_call(Server.students.rename(ann_id, Edit<UserName>.of("ann", "NEW")))
    call.body = call.body.replace("NEW", name)
    expect call.send().status() == if is_allowed { 200 } else { 400 }
    expect ann.send(Server.account.me()).name == if is_allowed { name } else { "ann" }
  })
}

test "only a teacher renames, and only a current student" {
  play(() => {
    (tess, (ann, ann_id), (bo, bo_id), _) =
      (new_teacher(), invited("ann"), invited("bo"), joined("mal"))
    for who in [ann, bo] {
      expect renames(who, ann_id, "ann", "Anna") fails e and e.kind is :forbidden
    }

    tess.send(Server.people.set_disabled(bo_id, true))
    for name in ["bo", "mal", "tess"] {
      expect renames(tess, id_of(tess, name), name, "Max") fails e and e.kind is :not_found
    }
  })
}

test "if two teachers rename a student at once, one is told of the other's change" {
  play(() => {
    (teachers, (ann, ann_id)) = ([new_teacher(), new_teacher("tom")], invited("ann"))
    simulate(only: [], () => {
      is_saved = tasks.map_index(2, i => {
        not (renames(teachers[i], ann_id, "ann", "Ann {i}") fails e
          and e.code == "changed_elsewhere")
      })

      expect is_saved[0] != is_saved[1]
      expect ann.send(Server.account.me()).name == if is_saved[0] { "Ann 0" } else { "Ann 1" }
    })
  })
}

const first_sam = "Sam Lee (sam1@example.com)"
const second_sam = "sam lee (sam2@example.com)"  // A page shows his two spaces as one.

data TwoSams { tess: TestClient, ann: TestClient, hands: Text, party: Text, spring: Text }

// Both Sams and Ann are entrants. The second Sam has solved Party and opened its solution.
fn two_sams() -> TwoSams {
  (tess, (ann, ann_id)) = (new_teacher(), invited("ann"))
  ((_, first_id), (second, second_id)) = (invited("sam1"), invited("sam2"))
  renames(tess, first_id, "sam1", "Sam Lee")
  renames(tess, second_id, "sam2", "sam  lee")
  (hands, spring) = (add_family(tess, "Handshakes"), add_contest(tess))
  party = add_problem(tess, hands, "Party")
  solves(second, party)
  opens(second, party)
  tess.send(Server.contests.set_entered(spring, [ann_id, first_id, second_id], true))
  TwoSams { tess, ann, hands, party, spring }
}

test "namesakes have their addresses among the entrants and in the ranking, until one is renamed" {
  play(() => {
    TwoSams { tess, ann, spring, .. } = two_sams()
    solves(signed_in("sam1"), add_problem(tess, add_family(tess, "Games"), "Nim", points: 2))
    tab = tess.open_tab("/contests/{spring}")
    expect tab.texts(css(".classes label")) == ["Not in a class", "ann", second_sam, first_sam]
    expect tab.is_visible("Unlocked, but not opened, by {first_sam}")
    tab.click(first_sam)
    expect tab.is_visible("2 of 3 students") and tab.is_visible("Seen by {second_sam}")

    renames(tess, id_of(tess, "sam2"), "sam  lee", "Samuel Lee")
    expect becomes_true(15s, () => tab.is_visible("Seen by Samuel Lee"))
    expect tab.texts(css(".classes label")) == ["Not in a class", "ann", "Sam Lee", "Samuel Lee"]
    for who in [tess, ann] {
      expect table_rows(who.open_tab("/standings")) == ["1|Samuel Lee|1|5", "2|Sam Lee|1|2"]
    }
  })
}

test "a namesake's address is in each of the teachers' other lists and records, and no student's" {
  play(() => {
    TwoSams { tess, ann, hands, party, .. } = two_sams()
    expect tess.open_tab("/students").texts(css(".row-link")) == ["ann", second_sam, first_sam]
    expect tess.open_tab("/problems/{party}").texts(css(".row-link")) == [second_sam]
    expect table_rows(tess.open_tab("/standings")) == ["1|{second_sam}|1|5"]
    tab = tess.open_tab("/families/{hands}")
    tab.click(second_sam)
    expect tab.texts(css("h1")) == [second_sam]
    tab.click("Rename")
    expect tab.value("Name") == "sam  lee"

    expect table_rows(ann.open_tab("/standings")) == ["1|sam lee|1|5"]
    expect ann.send(Server.students.namesakes()) fails e and e.kind is :forbidden
  })
}

test "namesakes have their addresses among those who sat a family, and as latecomers" {
  play(() => {
    (tess, _, party) = small_school()
    [first_id, second_id] = ["sam1", "sam2"].map(name => invited(name).1) else never
    renames(tess, first_id, "sam1", "Sam")
    renames(tess, second_id, "sam2", "Sam")
    holds_on_paper(tess, planned_contest(tess, "Winter", [first_id], [party]))
    spring = planned_contest(tess, "Spring", [first_id], [party])
    starts(tess, spring)

    tab = tess.open_tab("/contests/{spring}")
    expect ranked_rows(tab) == [
      "1|Handshakes|1 of 1 fresh|No entrant has opened a solution.|Sat in a contest by Sam (sam1@example.com)",
    ]
    tab.click("Sam (sam2@example.com)")
    expect tab.is_visible("Enter Sam (sam2@example.com) late?")
  })
}

test "names are compared as family names are, and only among current students" {
  play(() => {
    (tess, _) = (new_teacher(), joined("mal"))
    for (name, new_name) in [
      ("a", "Jo Groß-Li"),
      ("b", " JO GROSS–L\u{200b}I"),
      ("c", "JoGroß-Li"),
      ("d", "tess"),
      ("e", "mal"),
    ] {
      renames(tess, invited(name).1, name, new_name)
    }

    for is_disabled in [true, false] {
      tess.send(Server.people.set_disabled(id_of(tess, "b"), is_disabled))
      expect tess.send(Server.students.namesakes()).values().sorted()
        == if is_disabled { [] } else { ["a@example.com", "b@example.com"] }
    }
  })
}
