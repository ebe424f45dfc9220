import test_tabs { css, open_tab }
import server/scenarios { becomes_true }
import ./helpers { join_by_form, new_student, new_teacher, ranked_rows, signed_in }
import ./main { play }

test "only a teacher can add the samples, and only once" with scenarios, test_tabs {
  play(() => {
    tess = new_teacher()
    expect new_student("ann").send(Server.samples.load()) fails e and e.kind is :forbidden
    tab = tess.open_tab("/")
    tab.click("Add some sample problems")
    expect tab.count(css(".family")) == 5 and tab.count(css(".family li")) == 12
    expect tess.send(Server.samples.load()) fails e and e.message.contains("no families yet")
  })
}

test "the example in README.md ends with the ranking that it gives" with scenarios, test_tabs {
  set_time_limit(120s)
  play(() => {
    (office, ann) = (signed_in("admin").open_tab("/"), open_tab("/"))
    office.click("Add some sample problems")
    join_by_form(ann, "Ann")
    office.click("People")
    office.click("Let in Ann@example.com")
    expect becomes_true(15s, () => ann.is_visible("A polite party"))
    for label in ["A polite party", "Give up", "Give up for good", "Open the solution", "Open it"] {
      ann.click(label)
    }

    office.click("Contests")
    office.click("Plan a contest")
    office.type("Title", "Spring round")
    office.click("Start planning")
    office.click("Ann")
    fresh = ["At least one", "Circles in triangles", "Last digits", "Long sums"].map(
      name => "1|{name}|1 of 1 fresh|No entrant has opened a solution."
    )
    expect ranked_rows(office) == fresh + ["5|Handshakes|0 of 1 fresh|Seen by Ann"]
  })
}
