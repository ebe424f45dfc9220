// A teacher takes a contest through its stages on the page.
import test_tabs { BrowserTab, css }
import server/scenarios { becomes_true, wait }
import ./helpers {
  SmallContest, add_contest, contents_of, edit_problem, holds_on_paper, planned_contest,
  small_contest, stage_of, starts,
}
import ./contests
import ./main { play }
import ./people { invited }
import ./papers

with scenarios, test_tabs

fn shown_stage(tab: BrowserTab) -> Text { tab.texts(css(".stage > .badge")).join("") }

test "a teacher is asked before starting a contest and before ending it" {
  play(() => {
    SmallContest { tess, party, id, .. } = small_contest()
    tab = tess.open_tab("/contests/{id}")
    tab.click("Start")
    expect tab.has_text(css("dialog"), "paper of 1 problem, and closes practice to its 1 entrant")
    tab.type("Minutes", "301")
    tab.click("Start it now")
    expect tab.is_visible("Choose from 1 to 300 minutes.") and shown_stage(tab) == "Planned"
    tab.type("Minutes", "90")
    tab.click("Start it now")
    expect shown_stage(tab) == "Running"
      and tab.is_visible("1:30:00 left")
      and tab.count(css("dialog")) == 0
    expect tab.is_disabled("ann") and tab.is_disabled("Put Party on the paper")

    tab.click("End now")
    tab.click("Keep it running")
    expect stage_of(tess, id) is :running(_)
    wait(1s)
    tab.click("End now")
    tab.click("End it")
    expect shown_stage(tab) == "Ended"

    edit_problem(tess, party, it => it.points = 10)
    tab.click("Paper (1)")
    expect tab.is_visible("5 points in all") and not tab.is_visible("Take off Party")
    expect tab.texts(css(".ordered > *")) == ["Party", "Posted for practice"]
  })
}

test "the page asks before ticking a latecomer, and follows the time running out" {
  play(() => {
    SmallContest { tess, ann_id, id, .. } = small_contest()
    (bo_id, _) = (invited("bo").1, invited("cy"))
    starts(tess, id)
    wait(29m)
    tab = tess.open_tab("/contests/{id}")
    tab.click("cy")
    tab.click("Cancel")
    tab.click("bo")
    tab.click("Enter them")
    expect contents_of(tess, id).value.entrant_ids == [ann_id, bo_id]
    expect tab.is_checked("bo") and not tab.is_checked("cy") and tab.is_enabled("cy")
    expect becomes_true(65s, () => shown_stage(tab) == "Ended")
    expect tab.is_disabled("cy")
  })
}

test "a teacher is asked before recording a contest as held on paper" {
  play(() => {
    SmallContest { tess, id, .. } = small_contest()
    tab = tess.open_tab("/contests/{id}")
    tab.click("Record as held on paper")
    expect stage_of(tess, id) is :planned
    tab.click("Record it")
    expect shown_stage(tab) == "Held on paper" and not tab.is_visible("Start")
  })
}

test "a contest that's under way is listed at the top, and one that's been held is past" {
  play(() => {
    SmallContest { tess, ann_id, party, id, .. } = small_contest()
    holds_on_paper(tess, id)
    late = add_contest(tess, "Late", "2027-02-28")
    tess.send(Server.contests.set_entered(late, [ann_id], true))
    tess.send(Server.papers.set_chosen(late, party, true))
    starts(tess, late)
    expect tess.open_tab("/contests").texts(css("main h2, .contest .badge"))
      == ["Late", "Running", "Past contests", "Autumn", "Held on paper"]
  })
}
