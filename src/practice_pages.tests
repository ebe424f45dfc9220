// A student works on a problem through the page.
import test_tabs { BrowserTab, css }
import server/scenarios { becomes_true, wait }
import ./helpers { edit_problem, look_at, small_school, solves }
import ./main { play }

with scenarios, test_tabs

fn try_answer(tab: BrowserTab, typed: Str) {
  tab.type("Your answer", typed)
  tab.click("Check")
}

test "a student misses, solves, and then chooses to open the solution" {
  play(() => {
    (_, ann, party) = small_school()
    tab = ann.open_tab("/practice/{party}")
    expect tab.is_visible("Handshakes · 5 points")
      and tab.is_visible("How many pairs do ten people make?")
    try_answer(tab, "90")
    expect tab.is_visible("“90” isn't it. A wrong answer costs no points.")
    expect tab.is_visible("The solution is locked") and not tab.is_visible("Open the solution")

    try_answer(tab, "90/2")
    expect tab.is_visible("Solved! You earned 5 points.")
    tab.click("Open the solution")
    tab.click("Not now")
    expect not look_at(ann, party).has_seen_family

    tab.click("Open the solution")
    tab.click("Open it")
    expect tab.texts(css(".solution p")) == ["The trick of Party is to halve.", "Answer: 45"]
  })
}

test "a student is asked before they give up" {
  play(() => {
    (_, ann, party) = small_school()
    tab = ann.open_tab("/practice/{party}")
    tab.click("Give up")
    expect tab.is_visible("Give up 5 points?")
    tab.click("Keep trying")
    expect look_at(ann, party).progress is :untried

    tab.click("Give up")
    tab.click("Give up for good")
    expect tab.is_visible("You gave up this problem's points.") and not tab.is_visible("Check")
    expect tab.is_visible("Open the solution")
  })
}

test "the third miss starts a countdown" {
  play(() => {
    (_, ann, party) = small_school()
    tab = ann.open_tab("/practice/{party}")
    for guess in 1..=3 { try_answer(tab, "{guess}") }
    expect tab.texts(css(".misses > *")) == ["3 tries so far:", "1", "2", "3"]
    expect tab.is_visible("Try again in 1:00") and tab.is_disabled("Check")
    wait(61s)
    try_answer(tab, "45")
    expect tab.is_visible("Solved! You earned 5 points.")
  })
}

test "a miss counts once, whatever the network does" {
  play(() => {
    (_, ann, party) = small_school()
    tab = ann.open_tab("/practice/{party}")
    tab.set_network(each(:lost_request(1), :lost_reply(1), :repeat(5s)))
    try_answer(tab, "90")
    wait(45s)
    expect look_at(ann, party).miss_count == 1
  })
}

test "giving up too late doesn't take away points that were earned on another device" {
  play(() => {
    (_, ann, party) = small_school()
    tab = ann.open_tab("/practice/{party}")
    tab.click("Give up")
    tab.set_network(:late_request(2s))
    tab.click("Give up for good")
    solves(ann, party)
    expect becomes_true(15s, () => tab.has_text(css("body"), "You've already solved this problem."))
    expect look_at(ann, party).progress == :solved(5)
  })
}

test "a student is told if their problem is taken down" {
  play(() => {
    (tess, ann, party) = small_school()
    tab = ann.open_tab("/practice/{party}")
    edit_problem(tess, party, it => it.is_posted = false)
    expect becomes_true(15s, () => tab.is_visible("That problem isn't posted for practice."))
  })
}

test "a try isn't called wrong once the answer has been corrected" {
  play(() => {
    (tess, ann, party) = small_school()
    edit_problem(tess, party, it => it.answer = "54")
    tab = ann.open_tab("/practice/{party}")
    try_answer(tab, "45")
    edit_problem(tess, party, it => it.answer = "45")
    expect becomes_true(15s, () => not tab.screen().contains("isn't it"))
    try_answer(tab, "45")
    expect tab.is_visible("Solved! You earned 5 points.")
  })
}
