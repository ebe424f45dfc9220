// Topics that would count as the same family name are one topic.
import test_tabs { BrowserTab, css }
import server/scenarios
import ./helpers { add_family, add_problem, gives_up_and_opens, new_teacher, planned_contest }
import ./main { play }
import ./people { invited }

with scenarios, test_tabs

const table_choices = css("label:has([type=checkbox])")

fn topic_menu(tab: BrowserTab) -> List<Text> { tab.texts(css("[aria-label=Topic] option")) }

fn ranked_rows(tab: BrowserTab) -> List<Text> {
  tab.texts(css(".place, .ranked h3, .fresh")).chunks(3).map(row => row.join("|"))
}

test "a topic that's spelled in three ways is one choice, which has all of its families" {
  play(() => {
    tess = new_teacher()
    ((ann, ann_id), (_, bo_id)) = (invited("ann"), invited("bo"))
    spelled = [
      ("Circles", "Geometry"), ("Angles", "Geometry "), ("Chords", "geometry"), ("Sums", "Algebra"),
    ]
    ids = spelled.map(
      ((name, topic)) => add_problem(tess, add_family(tess, name, topic), "{name} 1")
    )
    gives_up_and_opens(ann, ids[0])

    tab = tess.open_tab("/contests/{planned_contest(tess, "Spring", [ann_id, bo_id], [])}")
    menu = topic_menu(tab)
    expect menu.map(it => it.lower_ascii()) == ["all topics", "algebra", "geometry"]
    tab.type("Topic", menu[2])
    expect ranked_rows(tab)
      == ["1|Angles|2 of 2 fresh", "1|Chords|2 of 2 fresh", "4|Circles|1 of 2 fresh"]

    tab.click("Problems")
    tab.click("Filter by Topic")
    expect tab.texts(table_choices).map(it => it.lower_ascii()) == ["algebra 1", "geometry 3"]
    tab.click(menu[2])
    expect tab.texts(css(".row-link")) == ["Angles 1", "Chords 1", "Circles 1"]
  })
}
