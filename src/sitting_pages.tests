// A student sits a contest through the page.
import test_tabs { BrowserTab, css }
import server/scenarios { TestClient, becomes_true, wait }
import ./helpers {
  SmallContest, add_family, add_problem, contents_of, edit_problem, gives_up_and_opens,
  holds_with_answer, invited, planned_contest, publishes, result_lines, saved_answers, saves, sits,
  small_contest, stage_of, starts,
}
import ./main { play }
import ./stages
import ./contests

with scenarios, test_tabs

fn given(tab: BrowserTab) -> List<Text> { tab.texts(css(".given")) }

test "an open solution gives way to the contest, and comes back when the time is up" {
  play(() => {
    SmallContest { tess, ann, party, id, .. } = small_contest()
    gives_up_and_opens(ann, party)
    (tab, outsider) = (ann.open_tab("/practice/{party}"), invited("ed").0.open_tab("/"))
    as_before = outsider.screen()
    expect tab.count(css(".solution")) == 1 and not tab.is_visible("Contests")

    tess.send(Server.stages.start(contents_of(tess, id), 1))
    expect becomes_true(3s, () => tab.is_visible("Autumn") and tab.is_visible("Contests"))
    expect tab.is_visible("Practice is closed while a contest that you're entered in is running.")
    expect tab.count(css(".solution")) == 0 and not tab.screen().contains("Party")
    expect ann.open_tab("/").is_visible("Practice is closed")

    wait(3s)
    expect outsider.screen() == as_before
    expect becomes_true(65s, () => tab.count(css(".solution")) == 1)
    tab.click("Contests")
    tab.click(css("a.contest"))
    expect tab.is_visible("This contest has ended, and you didn't sit it.")
  })
}

test "a student opens the paper, and saves, changes and clears their answers" {
  play(() => {
    SmallContest { tess, ann, ann_id, party, .. } = small_contest()
    nim = add_problem(tess, add_family(tess, "Games"), "Nim", 4, is_posted: false)
    id = planned_contest(tess, "Spring", [ann_id], [nim, party])
    starts(tess, id)
    tab = ann.open_tab("/")
    tab.click(css("a.contest"))
    expect tab.is_visible("30:00 left") and tab.count(css(".question")) == 0
    tab.click("Open the paper")
    expect tab.texts(css(".question > h2")) == ["Problem 1 (4 points)", "Problem 2 (5 points)"]

    tab.type("Your answer to problem 1", "80")
    tab.type("Your answer to problem 2", "45")
    tab.click("Save answer 2")
    wait(10s)
    expect given(tab) == ["No answer saved Not saved yet", "Saved: 45"]
    tab.click("Save answer 1")
    tab.type("Your answer to problem 1", "9".repeat(101))
    wait(1s)
    tab.click("Save answer 1")
    expect tab.is_visible("Keep your answer to 100 characters.")
      and saved_answers(ann, id) == ["80", "45"]

    tab.type("Your answer to problem 1", "90")
    wait(1s)
    tab.press_in("Your answer to problem 1", "enter")
    tab.click("Clear answer 2")
    expect given(tab) == ["Saved: 90", "No answer saved"] and saved_answers(ann, id) == ["90", ""]
    tab.reload()
    expect [1, 2].map(n => tab.value("Your answer to problem {n}")) == ["90", ""]

    tess.send(Server.stages.end(id))
    expect becomes_true(3s, () => tab.count(css("input")) == 0)
    expect given(tab) == ["Saved: 90", "No answer saved"]
      and tab.has_text(css(".alert"), "has ended")
  })
}

test "an entrant's clock is in the danger color for the last minute" {
  play(() => {
    SmallContest { tess, ann, id, .. } = small_contest()
    tess.send(Server.stages.start(contents_of(tess, id), 2))
    tab = ann.open_tab("/my-contests/{id}")
    expect tab.texts(css(".time-left")) == ["2:00 left"]
    wait(50s)
    expect tab.count(css(".time-left.danger")) == 0
    wait(20s)
    expect tab.count(css(".time-left.danger")) == 1
  })
}

test "an answer that can't be sent isn't shown as saved" {
  play(() => {
    SmallContest { tess, ann, id, .. } = small_contest()
    starts(tess, id)
    sits(ann, id)
    tab = ann.open_tab("/my-contests/{id}")
    tab.set_network(:offline)
    tab.type("Your answer to problem 1", "45")
    tab.click("Save answer 1")
    wait(1m)
    expect given(tab) == ["No answer saved Not saved yet"] and tab.is_visible("29:00 left")
    tab.set_network(:ok)
    tab.click("Save answer 1")
    expect given(tab) == ["Saved: 45"]
  })
}

test "a student reads their own results, except while another contest runs" {
  play(() => {
    SmallContest { tess, ann, ann_id, party, id: autumn } = small_contest()
    games = add_family(tess, "Games")
    paper = [add_problem(tess, games, "Nim", 4), add_problem(tess, games, "Hex", 3), party]
    [(bo, bo_id), (cy, cy_id), (_, di_id)] =
      ["bo", "cy", "di"].map(name => invited(name)) else never
    id = planned_contest(tess, "Spring", [ann_id, bo_id, cy_id, di_id], paper)
    starts(tess, id)
    for student in [ann, bo, cy] { sits(student, id) }
    saves(bo, id, 2, "45")
    saves(ann, id, 1, "forty-five")
    saves(ann, id, 2, "44")
    tess.send(Server.stages.end(id))
    edit_problem(tess, paper[1], it => it.points = 8)
    publishes(tess, id)

    tab = ann.open_tab("/my-contests")
    expect tab.is_visible("The results are out.")
    tab.click(css("a.contest"))
    expect tab.texts(css(".stats dd")) == ["3 of 12", "2 of 3"]
    expect given(tab) == ["Unanswered", "forty-five Right", "44 Wrong"]
    expect tab.texts(css(".alert")) == ["This contest added 8 practice points."]

    blank = cy.open_tab("/my-contests/{id}")
    expect blank.texts(css(".stats dd")) == ["0 of 12", "3 of 3"]
    expect not blank.screen().contains("practice point")

    starts(tess, autumn)
    expect becomes_true(3s, () => tab.count(css(".stats, .question, .alert.success")) == 0)
    expect tab.has_text(css(".alert"), "closed while another of your contests is running")
    tab.click("Contests")
    expect tab.texts(css(".contest h2")) == ["Autumn", "Spring"]
  })
}

fn listed_contests(who: TestClient) -> List<Text> {
  who.open_tab("/my-contests").texts(css(".contest > *"))
}

test "an entrant's list says what became of a contest, and a new title leaves it published" {
  play(() => {
    SmallContest { tess, ann, id, .. } = small_contest()
    (bo, bo_id) = invited("bo")
    tess.send(Server.contests.set_entered(id, [bo_id], true))
    holds_with_answer(tess, ann, id, "45")
    expect listed_contests(ann) == ["Autumn", "It has ended, and the results aren't out yet."]
    expect listed_contests(bo) == ["Autumn", "You didn't sit it."]

    publishes(tess, id)
    office = tess.open_tab("/contests/{id}")
    office.click("Edit")
    office.type("Title", "Final")
    office.click("Save")
    expect listed_contests(ann) == ["Final", "The results are out."]
    expect listed_contests(bo) == ["Final", "You didn't sit it."]
    expect stage_of(tess, id) is :published
    expect result_lines(tess, id) == ["1. ann 5: 45✓", "bo absent"]
  })
}
