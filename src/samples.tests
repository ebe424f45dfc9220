import test_tabs { css }
import server/scenarios
import ./helpers { new_student, new_teacher }
import ./main { play }

test "only a teacher can add the samples, and only once" with scenarios, test_tabs {
  play(() => {
    tess = new_teacher()
    expect new_student("ann").send(Server.samples.load()) fails e and e.kind is :forbidden
    tab = tess.open_tab("/")
    tab.click("Add some sample problems")
    expect tab.count(css(".family")) == 5 and tab.count(css(".family li")) == 12
    expect tess.send(Server.samples.load()) fails e and e.message.contains("no families yet")
  })
}
