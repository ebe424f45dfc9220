// What a teacher writes reads the same wherever it's shown.
import test_tabs { BrowserTab, css }
import unicode
import server/scenarios
import ./helpers { edit_problem, sits, small_contest, starts }
import ./main { play }

with scenarios, test_tabs

// Whether a formula's letters read back in italics is up to the browser, and so are its spaces.
fn plainly(shown: Str) -> Text { unicode.words(unicode.nfkc(shown)).join("") }

data Reading { whole: Text, formulas: List<Text>, on_own_lines: Int = 0 }

fn read_in(tab: BrowserTab, card: Str) -> Reading {
  Reading {
    whole: plainly(tab.texts(css("{card} .prose")).join("")),
    formulas: tab.texts(css("{card} math")).map(it => plainly(it)),
    on_own_lines: tab.count(css("{card} math[display=block]")),
  }
}

test "a price before a formula is still a price, in the preview, practice, a contest and print" {
  statement = """
    A ticket costs $5.
    $$2x + 3 = 13$$
    Find $x$.

    Ann has $12.
    $n$ friends share it.

    Tickets cost $5 each ($n$ of them).
    """
  wanted = Reading {
    whole: plainly(
      "A ticket costs $5. 2x + 3 = 13 Find x. Ann has $12. n friends share it. Tickets cost $5 each (n of them)."
    ),
    formulas: ["2x+3=13", "x", "n", "n"],
    on_own_lines: 1,
  }

  play(() => {
    school = small_contest()
    edit_problem(school.tess, school.party, it => it.statement = statement)
    teachers = school.tess.open_tab("/problems/{school.party}/edit")
    expect read_in(teachers, ".statement") == wanted
    expect teachers.screen().contains(`\$ always gives a dollar sign.`)
    students = school.ann.open_tab("/practice/{school.party}")
    expect read_in(students, "main") == wanted

    starts(school.tess, school.id)
    sits(school.ann, school.id)
    students.visit("/my-contests/{school.id}")
    expect read_in(students, ".question") == wanted
    teachers.visit("/contests/{school.id}/paper")
    teachers.set_printing(true)
    expect read_in(teachers, ".question") == wanted
  })
}
