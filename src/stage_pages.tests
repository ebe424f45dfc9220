// A teacher takes a contest through its stages on the page.
import calls
import test_tabs { BrowserTab, css }
import server/scenarios { becomes_true, wait }
import ./contests
import ./helpers {
  SmallContest, add_contest, add_family, add_problem, contents_of, edit_problem, holds_on_paper,
  invited, new_teacher, planned_contest, saves, sits, small_contest, stage_of, starts, table_rows,
}
import ./main { play }
import ./rows
import ./students
import ./papers

with scenarios, test_tabs

fn shown_stage(tab: BrowserTab) -> Text { tab.texts(css(".stage > .badge")).join("") }

test "a teacher is asked before starting a contest and before ending it" {
  play(() => {
    SmallContest { tess, party, id, .. } = small_contest()
    tab = tess.open_tab("/contests/{id}")
    tab.click("Start")
    expect tab.has_text(css("dialog"), "paper of 1 problem, and closes practice to its 1 entrant")
    tab.type("Minutes", "301")
    tab.click("Start it now")
    expect tab.is_visible("Choose from 1 to 300 minutes.") and shown_stage(tab) == "Planned"
    tab.type("Minutes", "90")
    tab.click("Start it now")
    expect shown_stage(tab) == "Running"
      and tab.is_visible("1:30:00 left")
      and tab.count(css("dialog")) == 0
    expect tab.is_disabled("ann") and tab.is_disabled("Put Party on the paper")

    tab.click("End now")
    tab.click("Keep it running")
    expect stage_of(tess, id) is :running(_)
    wait(1s)
    tab.click("End now")
    tab.click("End it")
    expect shown_stage(tab) == "Ended"

    edit_problem(tess, party, it => it.points = 10)
    tab.click("Paper (1)")
    expect tab.is_visible("5 points in all") and not tab.is_visible("Take off Party")
    expect tab.texts(css(".ordered > *")) == ["Party", "Posted for practice"]
  })
}

test "the page asks before ticking a latecomer, and follows the time running out" {
  play(() => {
    SmallContest { tess, ann_id, id, .. } = small_contest()
    (bo_id, _) = (invited("bo").1, invited("cy"))
    starts(tess, id)
    wait(29m)
    tab = tess.open_tab("/contests/{id}")
    tab.click("cy")
    tab.click("Cancel")
    tab.click("bo")
    tab.click("Enter them")
    expect contents_of(tess, id).value.entrant_ids == [ann_id, bo_id]
    expect tab.is_checked("bo") and not tab.is_checked("cy") and tab.is_enabled("cy")
    expect becomes_true(65s, () => shown_stage(tab) == "Ended")
    expect tab.is_disabled("cy")
  })
}

test "a teacher is asked before recording a contest as held on paper" {
  play(() => {
    SmallContest { tess, id, .. } = small_contest()
    tab = tess.open_tab("/contests/{id}")
    tab.click("Record as held on paper")
    expect stage_of(tess, id) is :planned
    tab.click("Record it")
    expect shown_stage(tab) == "Held on paper" and not tab.is_visible("Start")
  })
}

test "a contest that's under way is listed at the top, and one that's been held is past" {
  play(() => {
    SmallContest { tess, ann_id, party, id, .. } = small_contest()
    holds_on_paper(tess, id)
    late = add_contest(tess, "Late", "2027-02-28")
    tess.send(Server.contests.set_entered(late, [ann_id], true))
    tess.send(Server.papers.set_chosen(late, party, true))
    starts(tess, late)
    expect tess.open_tab("/contests").texts(css("main h2, .contest .badge"))
      == ["Late", "Running", "Past contests", "Autumn", "Held on paper"]
  })
}

test "a teacher watches the results come in, corrects an answer, and publishes" {
  play(() => {
    tess = new_teacher()
    games = add_family(tess, "Games")
    (nim, hex) = (add_problem(tess, games, "Nim", 4), add_problem(tess, games, "Hex", 3))
    [(ann, ann_id), (bo, bo_id), (_, al_id)] =
      ["ann", "bo", "al"].map(name => invited(name)) else never
    _ = tess.send(Server.students.rename(al_id, calls.Edit<rows.UserName>.of("al", "Bo")))
    id = planned_contest(tess, "Autumn", [ann_id, bo_id, al_id], [nim, hex])
    starts(tess, id)
    tab = tess.open_tab("/contests/{id}")
    tab.click("Results")
    expect tab.is_visible("0 of 3 sat it · 7 points in all") and not tab.is_visible("Publish")

    for student in [ann, bo] { sits(student, id) }
    saves(ann, id, 1, "45")
    saves(bo, id, 0, "45")
    saves(bo, id, 1, "54")
    expect tab.texts(css("thead th")) == ["Place", "Student", "Score", "1. Nim (4)", "2. Hex (3)"]
    expect becomes_true(
      5s,
      () => table_rows(tab) == [
        "1|bo (bo@example.com)|4|45 Right|54 Wrong",
        "2|ann|3|Unanswered|45 Right",
        "|Bo (al@example.com)|Absent||",
      ],
    )

    wait(1s)
    tab.click("End now")
    tab.click("End it")
    tab.click("Publish")
    expect tab.has_text(css("dialog"), "Right answers to posted problems will count in practice.")
    edit_problem(tess, hex, it => it.also_accepted = "54")
    wait(3s)
    tab.click("Publish them")
    expect shown_stage(tab) == "Ended"
      and table_rows(tab)[0] == "1|bo (bo@example.com)|7|45 Right|54 Right"

    wait(1s)
    tab.click("Publish")
    tab.click("Publish them")
    expect shown_stage(tab) == "Published" and tab.is_visible("2 of 3 sat it · 7 points in all")
  })
}
