// What a teacher writes reads the same wherever it's shown.
import test_tabs { BrowserTab, css }
import unicode
import server/scenarios { TestClient }
import ./helpers {
  SmallContest, add_family, add_problem, edit_problem, sits, small_contest, small_school, starts,
}
import ./main { play }
import ./papers

with scenarios, test_tabs

// Whether a formula's letters read back in italics is up to the browser, and so are its spaces.
fn plainly(shown: Str) -> Text { unicode.words(unicode.nfkc(shown)).join("") }

data Reading { whole: Text, formulas: List<Text>, on_own_lines: Int = 0 }

fn read_in(tab: BrowserTab, card: Str) -> Reading {
  Reading {
    whole: plainly(tab.texts(css("{card} .prose")).join("")),
    formulas: tab.texts(css("{card} math")).map(it => plainly(it)),
    on_own_lines: tab.count(css("{card} math[display=block]")),
  }
}

test "a price before a formula is still a price, in the preview, practice, a contest and print" {
  statement = """
    A ticket costs $5.
    $$2x + 3 = 13$$
    Find $x$.

    Ann has $12.
    $n$ friends share it.

    Tickets cost $5 each ($n$ of them).
    """
  wanted = Reading {
    whole: plainly(
      "A ticket costs $5. 2x + 3 = 13 Find x. Ann has $12. n friends share it. Tickets cost $5 each (n of them)."
    ),
    formulas: ["2x+3=13", "x", "n", "n"],
    on_own_lines: 1,
  }

  play(() => {
    school = small_contest()
    edit_problem(school.tess, school.party, it => it.statement = statement)
    teachers = school.tess.open_tab("/problems/{school.party}/edit")
    expect read_in(teachers, ".statement") == wanted
    expect teachers.screen().contains(`\$ always gives a dollar sign.`)
    students = school.ann.open_tab("/practice/{school.party}")
    expect read_in(students, "main") == wanted

    starts(school.tess, school.id)
    sits(school.ann, school.id)
    students.visit("/my-contests/{school.id}")
    expect read_in(students, ".question") == wanted
    teachers.visit("/contests/{school.id}/paper")
    teachers.set_printing(true)
    expect read_in(teachers, ".question") == wanted
  })
}

// This is what's left of A4 between a browser's usual margins.
const a4_width = 718

// Nothing is cut off or has to be scrolled to. A page that's too wide would be shrunk in print.
fn expect_all_in_view(tab: BrowserTab) {
  expect not tab.overflows_horizontally(css("html, .card, .prose, .prose p, [display=block]"))
}

test "a long formula is whole on A4, with its solution, and on a phone" {
  numbers = List.filled_by(30, i => "{100 + 7 * i}")
  list = numbers.join(", ")
  equation = "{List.filled_by(12, i => "(x+{i + 1})").join("")} = 5040."
  statements = ["Find the mean of ${list}$.", "Find the product of the roots of $${equation}$$"]
  wanted = statements.map(it => plainly(it.replace("$", "")))

  play(() => {
    SmallContest { tess, ann, party, id, .. } = small_contest()
    roots = add_problem(tess, add_family(tess, "Polynomials"), "Roots")
    tess.send(Server.papers.set_chosen(id, roots, true))
    edit_problem(tess, party, it => it.statement = statements[0])
    edit_problem(tess, roots, it => {
      it.statement = statements[1]
      it.working = "$${equation}$$"
    })

    paper = printed(tess, id)
    expect paper.texts(css(".question > .prose")).map(it => plainly(it)) == wanted
    expect plainly(paper.texts(css(".solution .prose"))[1]) == plainly(equation)
    expect paper.texts(css("mn"))[..30] == numbers
    expect_all_in_view(paper)

    starts(tess, id)
    sits(ann, id)
    phone = ann.open_tab("/my-contests/{id}")
    phone.resize(390, 800)
    expect phone.texts(css(".prose")).map(it => plainly(it)) == wanted
    expect_all_in_view(phone)
  })
}

test "one piece that's too wide for a phone scrolls, and doesn't widen the page" {
  play(() => {
    (tess, ann, party) = small_school()
    edit_problem(tess, party, it => it.statement = "Find $\\sqrt\{{"x+".repeat(40)}1}$.")
    phone = ann.open_tab("/practice/{party}")
    phone.resize(390, 800)
    expect phone.overflows_horizontally(css(".prose"))
    expect not phone.overflows_horizontally(css("html, .card"))
  })
}

fn printed(tess: TestClient, contest_id: Str) -> BrowserTab {
  tab = tess.open_tab("/contests/{contest_id}/paper")
  tab.click("Include the solutions")
  tab.resize(a4_width, 1_000)
  tab.set_printing(true)
  tab
}

// Each number that's written in parts is 17 and then 500.
table Term       | source: Str {
  number         | "9"
  negative       | "-2.5"
  with_comma     | "17,500m"
  with_tex_comma | `17{,}500`
  with_tight_gap | `17,\!500`
  with_thin_gap  | `17\,500`
  with_slash     | "17/500"
  power          | `3x^{2}`
  factor         | "(x+1)"
  fraction       | `\frac{a+b+c}{2}`
  root           | `\sqrt{n+1}`
  symbol         | "□"
  sentence       | `\text{and so it goes on for a good deal longer than a phone has room for}`
}

table Joint   | source: Str {
  comma       | ", "
  tight_comma | ","
  plus        | "+"
  relation    | `\le `
  product     | "y"
  gap         | `\quad `
}

table Frame | before: Str | after: Str {
  inline    | "$"         | "$."
  own_line  | "$$"        | "$$"
  set       | `$\left\{`  | `\right\}$`
  group     | `$${`       | "}$$"
}

type Pattern = List<(Term, Joint)> where 1 <= it.size <= 3

test "any long formula of small pieces is whole, with no number split" (
  pattern: Pattern,
  frame: Frame,
) {
  set_time_limit(120s)
  repeated = pattern.map(((term, joint)) => "{term.source}{joint.source}").join("").repeat(25)
  play(() => {
    SmallContest { tess, party, id, .. } = small_contest()
    edit_problem(tess, party, it => {
      it.statement = "Find {frame.before}{repeated}17\\,500{frame.after}"
      it.working = copy it.statement
    })

    tab = printed(tess, id)
    expect_whole(tab)
    tab.set_printing(false)
    tab.resize(390, 800)
    expect_whole(tab)
  })
}

fn expect_whole(tab: BrowserTab) {
  expect_all_in_view(tab)
  [heads, tails] = ["17", "500"].map(it => tab.bounding_boxes(css("mn", text: it))) else never
  expect heads.size == tails.size
  for i, head in heads { expect (head.y - tails[i].y).abs() < 5.0 }
}
