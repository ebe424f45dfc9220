import tasks
import test_tabs { css }
import server/scenarios { TestClient }
import ./account { joined }
import ./contests
import ./helpers { add_contest, new_teacher, opens, small_school, solves, table_rows }
import ./main { play }
import ./people { id_of, invited }

with scenarios, test_tabs

fn renames(who: TestClient, id: Str, from: Str, to: Str) {
  _ = who.send(Server.students.rename(id, Edit<UserName>.of(from, to)))
}

test "a renamed student keeps their points, exposure, class and ticks" {
  play(() => {
    (tess, ann, party) = small_school()
    (ann_id, spring) = (id_of(tess, "ann"), add_contest(tess))
    solves(ann, party)
    opens(ann, party)
    tess.send(Server.students.set_class([ann_id], "9B"))
    tess.send(Server.contests.set_entered(spring, [ann_id], true))

    tab = tess.open_tab("/students/{ann_id}")
    tab.click("Rename")
    tab.type("Name", "Anna Day")
    tab.click("Save")
    expect tab.texts(css("h1")) == ["Anna Day"]
    tab.visit("/students")
    expect table_rows(tab) == ["|Anna Day|9B|5|1|0|1"]
    tab.visit("/contests/{spring}")
    expect tab.is_checked("Anna Day") and tab.is_visible("Seen by Anna Day")
    expect ann.send(Server.account.me()).name == "Anna Day"
  })
}

test "a new name has the same limits as on joining" {
  (name, is_allowed) =
    each(("", false), (" ", false), ("é".repeat(101), false), ("é".repeat(100), true))
  play(() => {
    (tess, (ann, ann_id)) = (new_teacher(), invited("ann"))

    // The page's types wouldn't let it send a bad name, so this edits the request.
    var call = tess.new_call(Server.students.rename(ann_id, Edit<UserName>.of("ann", "NEW")))
    call.body = call.body.replace("NEW", name)
    expect call.send().status() == if is_allowed { 200 } else { 400 }
    expect ann.send(Server.account.me()).name == if is_allowed { name } else { "ann" }
  })
}

test "only a teacher renames, and only a current student" {
  play(() => {
    (tess, (ann, ann_id), (bo, bo_id), _) =
      (new_teacher(), invited("ann"), invited("bo"), joined("mal"))
    for who in [ann, bo] {
      expect renames(who, ann_id, "ann", "Anna") fails e and e.kind is :forbidden
    }

    tess.send(Server.people.set_disabled(bo_id, true))
    for name in ["bo", "mal", "tess"] {
      expect renames(tess, id_of(tess, name), name, "Max") fails e and e.kind is :not_found
    }
  })
}

test "if two teachers rename a student at once, one is told of the other's change" {
  play(() => {
    (teachers, (ann, ann_id)) = ([new_teacher(), new_teacher("tom")], invited("ann"))
    simulate(only: [], () => {
      is_saved = tasks.map_index(2, i => {
        not (renames(teachers[i], ann_id, "ann", "Ann {i}") fails e
          and e.code == "changed_elsewhere")
      })

      expect is_saved[0] != is_saved[1]
      expect ann.send(Server.account.me()).name == if is_saved[0] { "Ann 0" } else { "Ann 1" }
    })
  })
}
