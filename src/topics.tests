// Topics that would count as the same family name are one topic.
import test_tabs { BrowserTab, css }
import server/scenarios { becomes_true, wait }
import ./helpers {
  add_family, add_problem, gives_up_and_opens, invited, new_teacher, planned_contest, ranked_rows,
  small_school,
}
import ./main { play }

with scenarios, test_tabs

const table_choices = css("label:has([type=checkbox])")

fn topic_menu(tab: BrowserTab) -> List<Text> { tab.texts(css("[aria-label=Topic] option")) }

test "a topic that's spelled in three ways is one choice, which has all of its families" {
  play(() => {
    tess = new_teacher()
    ((ann, ann_id), (_, bo_id)) = (invited("ann"), invited("bo"))
    spelled = [
      ("Circles", "Geometry"), ("Angles", "Geometry "), ("Chords", "geometry"), ("Sums", "Algebra"),
    ]
    ids = spelled.map(
      ((name, topic)) => add_problem(tess, add_family(tess, name, topic), "{name} 1")
    )
    gives_up_and_opens(ann, ids[0])

    tab = tess.open_tab("/contests/{planned_contest(tess, "Spring", [ann_id, bo_id], [])}")
    menu = topic_menu(tab)
    expect menu.map(it => it.lower_ascii()) == ["all topics", "algebra", "geometry"]
    tab.type("Topic", menu[2])
    expect ranked_rows(tab) == [
      "1|Angles|2 of 2 fresh|No entrant has opened a solution.",
      "1|Chords|2 of 2 fresh|No entrant has opened a solution.",
      "4|Circles|1 of 2 fresh|Seen by ann",
    ]

    tab.click("Problems")
    tab.click("Filter by Topic")
    expect tab.texts(table_choices).map(it => it.lower_ascii()) == ["algebra 1", "geometry 3"]
    tab.click(menu[2])
    expect tab.texts(css(".row-link")) == ["Angles 1", "Chords 1", "Circles 1"]
  })
}

// One's name is part of another's.
table Subject | title: Str {
  algebra     | "Algebra"
  pre_algebra | "Pre-algebra"
  counting    | "Counting, and odds"
}

type Spelling = usual | padded | capitals | wide_spaces | en_dash | invisible_mark

fn spell(subject: Subject, spelling: Spelling) -> Text {
  match spelling {
    :usual => Text(subject.title)
    :padded => " {subject.title} "
    :capitals => subject.title.upper_ascii()
    :wide_spaces => subject.title.replace(" ", "\u{a0} ")
    :en_dash => subject.title.replace("-", "–")
    :invisible_mark => subject.title.replace("g", "\u{200b}g")
  }
}

// Each subject's spellings keep its first letter.
fn subject_of(shown: Str) -> Subject {
  initial = shown.trim().first_bytes(1).upper_ascii()
  Subject.all.first_where(it => it.title.starts_with(initial)) else panic("that's no subject")
}

data Drawn { subject: Subject, spelling: Spelling, is_opened: Bool }
type DrawnFamilies = List<Drawn> where 1 <= it.size <= 6

test "however topics are spelled, each menu has each once, and finds just its families" (
  drawn: DrawnFamilies,
) {
  subjects = Subject.all.filter(subject => drawn.any(it => it.subject == subject))
  play(() => {
    (tess, (ann, ann_id)) = (new_teacher(), invited("ann"))
    for i, family in drawn {
      family_id = add_family(tess, "F{i}", spell(family.subject, family.spelling))
      problem_id = add_problem(tess, family_id, "P{i}")
      if family.is_opened { gives_up_and_opens(ann, problem_id) }
    }

    tab = tess.open_tab("/contests/{planned_contest(tess, "Spring", [ann_id], [])}")
    whole = ranked_rows(tab)
    menu = topic_menu(tab)[1..]
    expect are_each_once(menu, subjects)
    for choice in menu {
      wanted = numbers_in(drawn, subject_of(choice))
      tab.type("Topic", choice)
      expect ranked_rows(tab) == whole.filter(row => wanted.any(i => row.contains("|F{i}|")))
    }

    tab.click("Problems")
    tab.click("Filter by Topic")
    choices = tab.texts(table_choices)
    expect are_each_once(choices, subjects)
    for choice in choices {
      box = css("label:has([type=checkbox])", text: choice)
      tab.click(box)
      expect tab.texts(css(".row-link")) == numbers_in(drawn, subject_of(choice)).map(i => "P{i}")
      tab.click(box)
    }

    tab.visit("/families")
    tab.click("New family")
    expect tab.count(css("datalist option")) == subjects.size
  })
}

fn are_each_once(menu: [Text], subjects: [Subject]) -> Bool {
  menu.map(it => subject_of(it)).sorted_by(it => Int(it)) == subjects
}

fn numbers_in(drawn: [Drawn], subject: Subject) -> List<Int> {
  List.filled_by(drawn.size, i => Int(i)).filter(i => drawn[i].subject == subject)
}

test "a topic's spellings share a color, and a search for one finds them all" {
  play(() => {
    (tess, (ann, _)) = (new_teacher(), invited("ann"))
    for i, topic in ["Pre-algebra", "PRE–ALGEBRA ", "Pre-al\u{200b}gebra", "Geometry"] {
      _ = add_problem(tess, add_family(tess, "F{i}", topic), "P{i}")
    }

    for tab in [tess.open_tab("/families"), ann.open_tab("/practice")] {
      tab.type("Search", each("pre-algebra", "Pre–algebra "))
      expect tab.texts(css(".family h2")) == ["F0", "F1", "F2"]
      hue = tab.attribute(css(".family:first-child header .badge"), "class") else never
      expect tab.count(css("[class='{hue}']")) == 3
    }

    table = tess.open_tab("/problems")
    table.type("Search", "pre-algebra")
    expect becomes_true(2s, () => table.texts(css(".row-link")) == ["P0", "P1", "P2"])
    expect table.texts(css("td .badge"))[..2] == ["Pre-algebra", "PRE–ALGEBRA"]
  })
}

test "a chosen topic stays chosen when a colleague adds another spelling of it" {
  play(() => {
    (tess, (_, ann_id)) = (new_teacher(), invited("ann"))
    (first, second) = each(("geometry", "GEOMETRY"), ("\u{2061}", "\u{ad}"))
    _ = add_problem(tess, add_family(tess, "Angles", first), "Acute")
    _ = add_problem(tess, add_family(tess, "Sums", "Algebra"), "Gauss")
    plan = tess.open_tab("/contests/{planned_contest(tess, "Spring", [ann_id], [])}")
    plan.type("Topic", first)
    table = tess.open_tab("/problems")
    table.click("Filter by Topic")
    table.click(css("label:has([type=checkbox])", text: "{first} 1"))

    _ = add_problem(tess, add_family(tess, "Chords", second), "Longest")
    wait(10s)
    expect ranked_rows(plan) == [
      "1|Angles|1 of 1 fresh|No entrant has opened a solution.",
      "1|Chords|1 of 1 fresh|No entrant has opened a solution.",
    ]
    expect table.texts(css(".row-link")) == ["Acute", "Longest"]
  })
}

fn found_by(tab: BrowserTab, search: Str) -> List<Text> {
  tab.type("Search", search)
  tab.texts(css(".family h2"))
}

test "a search finds a topic by itself, or straight after its family's name" {
  play(() => {
    (tess, ann, _) = small_school()
    _ = add_problem(tess, add_family(tess, "Games", "Logic"), "Nim")
    (office, practice) = (tess.open_tab("/families"), ann.open_tab("/practice"))
    for tab in [office, practice] {
      expect found_by(tab, "handshakes counting") == ["Handshakes"]
      expect found_by(tab, "logic") == ["Games"]
    }

    expect found_by(practice, "party handshakes") == ["Handshakes"]
    expect found_by(office, "zed") == [] and office.is_visible("No family matches that.")
    expect found_by(practice, "zed") == [] and practice.is_visible("No problem matches that.")
  })
}
