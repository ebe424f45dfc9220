// A student works on a problem through the page.
import test_tabs { BrowserTab, css }
import server/scenarios { TestClient, becomes_true, wait }
import ./catalog
import ./helpers {
  add_family, add_problem, answers, edit_problem, gives_up, gives_up_and_opens, look_at,
  new_student, new_teacher, small_school, solves, table_rows,
}
import ./main { play }

with scenarios, test_tabs

fn try_answer(tab: BrowserTab, typed: Str) {
  tab.type("Your answer", typed)
  tab.click("Check")
}

test "a student misses, solves, and then chooses to open the solution" {
  play(() => {
    (_, ann, party) = small_school()
    tab = ann.open_tab("/practice/{party}")
    expect tab.is_visible("Handshakes · 5 points")
      and tab.is_visible("How many pairs do ten people make?")
    try_answer(tab, "90")
    expect tab.is_visible("“90” isn't it. A wrong answer costs no points.")
    expect tab.is_visible("The solution is locked") and not tab.is_visible("Open the solution")

    try_answer(tab, "90/2")
    expect tab.is_visible("Solved! You earned 5 points.")
    tab.click("Open the solution")
    tab.click("Not now")
    expect not look_at(ann, party).has_seen_family

    tab.click("Open the solution")
    tab.click("Open it")
    expect tab.texts(css(".solution p")) == ["The trick of Party is to halve.", "Answer: 45"]
  })
}

test "a student who is exposed to a family opens another of its solutions with no question" {
  play(() => {
    (tess, ann) = (new_teacher(), new_student("ann"))
    hands = add_family(tess, "Handshakes")
    (party, league) = (add_problem(tess, hands, "Party"), add_problem(tess, hands, "League"))
    gives_up_and_opens(ann, party)
    solves(ann, league)

    tab = ann.open_tab("/practice/{league}")
    expect tab.is_visible("You already count as having seen this family.")
    tab.click("Open the solution")
    expect tab.count(css("dialog")) == 0 and tab.is_visible("The trick of League is to halve.")

    office = tess.open_tab("/families/{hands}")
    expect office.is_visible("Seen by 1 student")
    expect office.texts(css(".exposures div > *")) == ["ann", "Opened “Party” on Mar 1, 2027"]
  })
}

test "a student is asked before they give up" {
  play(() => {
    (_, ann, party) = small_school()
    tab = ann.open_tab("/practice/{party}")
    tab.click("Give up")
    expect tab.is_visible("Give up 5 points?")
    tab.click("Keep trying")
    expect look_at(ann, party).progress is :untried

    tab.click("Give up")
    tab.click("Give up for good")
    expect tab.is_visible("You gave up this problem's points.") and not tab.is_visible("Check")
    expect tab.is_visible("Open the solution")
  })
}

test "the third miss starts a countdown" {
  play(() => {
    (_, ann, party) = small_school()
    tab = ann.open_tab("/practice/{party}")
    for guess in 1..=3 { try_answer(tab, "{guess}") }
    expect tab.texts(css(".misses > *")) == ["3 tries so far:", "1", "2", "3"]
    expect tab.is_visible("Try again in 1:00") and tab.is_disabled("Check")
    wait(61s)
    try_answer(tab, "45")
    expect tab.is_visible("Solved! You earned 5 points.")
  })
}

// Tries 1, 2 and so on, and waits out the pause after each.
fn keeps_missing(who: TestClient, id: Str, count: Int) {
  for guess in 1..=count {
    expect not answers(who, id, "{guess}")
    wait(1s * look_at(who, id).seconds_to_wait)
  }
}

test "the pause grows to ten minutes and outlasts a reload, and the last five tries are shown" {
  set_time_limit(120s)
  play(() => {
    (_, ann, party) = small_school()
    keeps_missing(ann, party, 11)
    tab = ann.open_tab("/practice/{party}")
    try_answer(tab, "12")
    expect tab.is_visible("Try again in 10:00") and tab.is_disabled("Check")
    expect tab.texts(css(".misses > *")) == ["12 tries so far:", "…", "8", "9", "10", "11", "12"]

    wait(61s)
    tab.reload()
    expect tab.is_visible("Try again in 8:59")
    wait(9m)
    expect tab.count(css("[role=timer]")) == 0 and tab.is_enabled("Check")
  })
}

test "a pause that's as long as the last one is counted down afresh" {
  set_time_limit(120s)
  play(() => {
    (_, ann, party) = small_school()
    keeps_missing(ann, party, 11)
    tab = ann.open_tab("/practice/{party}")
    try_answer(tab, "12")

    // The page gets no number from the server between the two pauses.
    tab.set_network(:offline)
    wait(10m + 1s)
    try_answer(tab, "13")
    tab.set_network(:ok)
    expect tab.is_visible("Try again in 10:00") and tab.is_disabled("Check")
  })
}

test "a miss counts once, whatever the network does" {
  play(() => {
    (_, ann, party) = small_school()
    tab = ann.open_tab("/practice/{party}")
    tab.set_network(each(:lost_request(1), :lost_reply(1), :repeat(5s)))
    try_answer(tab, "90")
    wait(45s)
    expect look_at(ann, party).miss_count == 1
  })
}

test "giving up too late doesn't take away points that were earned on another device" {
  play(() => {
    (_, ann, party) = small_school()
    tab = ann.open_tab("/practice/{party}")
    tab.click("Give up")
    tab.set_network(:late_request(2s))
    tab.click("Give up for good")
    solves(ann, party)
    expect becomes_true(15s, () => tab.has_text(css("body"), "You've already solved this problem."))
    expect look_at(ann, party).progress == :solved(5)
  })
}

test "a student is told if their problem is taken down" {
  play(() => {
    (tess, ann, party) = small_school()
    tab = ann.open_tab("/practice/{party}")
    edit_problem(tess, party, it => it.is_posted = false)
    expect becomes_true(15s, () => tab.is_visible("That problem isn't posted for practice."))
  })
}

test "a try isn't called wrong once the answer has been corrected" {
  play(() => {
    (tess, ann, party) = small_school()
    edit_problem(tess, party, it => it.answer = "54")
    tab = ann.open_tab("/practice/{party}")
    try_answer(tab, "45")
    edit_problem(tess, party, it => it.answer = "45")
    expect becomes_true(15s, () => not tab.screen().contains("isn't it"))
    try_answer(tab, "45")
    expect tab.is_visible("Solved! You earned 5 points.")
  })
}

const notice =
  "The answer has changed since your last try. An earlier try may be worth entering again."

test "a corrected answer brings the same notice to all who are still trying, until their next try" {
  play(() => {
    (tess, ann, party) = small_school()
    (bo, cy, di) = (new_student("bo"), new_student("cy"), new_student("di"))
    edit_problem(tess, party, it => it.answer = "54")
    expect not (answers(ann, party, "45") or answers(bo, party, "44") or answers(cy, party, "45"))
    gives_up(cy, party)
    edit_problem(tess, party, it => it.answer = "45")

    everyone = [ann, bo, cy, di]
    tabs = everyone.map(it => it.open_tab("/practice/{party}"))
    expect tabs.map(tab => tab.is_visible(notice)) == [true, true, false, false]
    expect not tabs.any(tab => tab.screen().contains("isn't it"))
    expect everyone.map(it => it.send(Server.catalog.mine()).score.points) == [0, 0, 0, 0]

    try_answer(tabs[0], "45")
    try_answer(tabs[1], "46")
    expect everyone.map(it => it.send(Server.catalog.mine()).score.points) == [5, 0, 0, 0]
    expect not tabs.any(tab => tab.is_visible(notice))
    expect tabs[1].is_visible("“46” isn't it. A wrong answer costs no points.")
    expect tabs[1].texts(css(".misses > *, .earlier-tries > *"))
      == ["2 tries so far:", "46", "From before the answer changed:", "44"]

    expect table_rows(tess.open_tab("/problems/{party}")) == [
      "ann|Solved|1|From before the answer changed: 45|No",
      "bo|Still trying|2|46 From before the answer changed: 44|No",
      "cy|Gave up|1|From before the answer changed: 45|No",
    ]
  })
}

test "only an edit to the answers brings the notice, and the count and the pause stay" {
  play(() => {
    (tess, ann, party) = small_school()
    tab = ann.open_tab("/practice/{party}")
    for guess in 1..=3 { try_answer(tab, "{guess}") }
    edit_problem(tess, party, it => {
      it.title = "Reunion"
      it.points = 7
      it.working = "Count the pairs."
    })

    tab.reload()
    expect tab.is_visible("Reunion") and not tab.is_visible(notice)

    edit_problem(tess, party, it => it.also_accepted += "\n3")
    expect becomes_true(15s, () => tab.is_visible(notice))
    expect tab.is_visible("3 tries so far.") and tab.is_disabled("Check")
    expect answers(ann, party, "3") fails e and e.message.starts_with("You can try again in")
    wait(1m)
    expect tab.is_visible(notice)
    try_answer(tab, "3")
    expect tab.is_visible("Solved! You earned 7 points.")
  })
}
