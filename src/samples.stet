// A few families to look around with, which a teacher can add to an empty site.
import calls
import server/backend { Staff, Tx }
import ./problems { Content }
import ./rows { Family }
import ./rules/teaching_rules
import ./state { State }

export mutation load(_: Staff, edit db: State, edit tx: Tx) {
  if db.families.size() > 0 {
    fail calls.invalid("The samples are only for a site that has no families yet.")
  }

  for sample in samples {
    invariant only_adds(old db, db) and teaching_rules.new_answers_are_plain(old db, db)

    family_id = tx.new_id()
    db.families.insert(family_id, sample.family)
    for content in sample.contents {
      invariant only_adds(old db, db) and db.families.row(family_id) is not none
      invariant teaching_rules.new_answers_are_plain(old db, db)

      problems.insert(edit db, tx.new_id(), family_id, content)
    }
  }
}

// Each problem is as it was, or is new and has its solution and its family.
spec fn only_adds(before: State, after: State) -> Bool {
  every id: Text {
    if before.problems.row(id) is none and after.problems.row(id) is some(added) {
      after.solutions.row(id) is not none and after.families.row(added.family_id) is not none
    } else {
      after.problems.row(id) == before.problems.row(id)
        and after.solutions.row(id) == before.solutions.row(id)
    }
  }
}

data Sample { family: Family, contents: List<Content> }

fn posted(title: Str, points: Int, answer: Str, statement: Str, working: Str) -> Content {
  Content { title, statement, points, answer, also_accepted: "", working, is_posted: true }
}

fn hidden(content: Content) -> Content { Content { ..content, is_posted: false } }

const samples: List<Sample> = [
  Sample {
    family: Family { name: "Handshakes", topic: "Counting" },
    contents: [
      posted(
        "A polite party",
        2,
        "45",
        "Ten people are at a party, and each shakes hands once with everyone else. How many handshakes are there?",
        `Each of the 10 people shakes 9 hands. That counts every handshake twice, so there are $$\binom{10}{2} = \frac{10 \times 9}{2} = 45.$$`,
      ),
      posted(
        "The chess club",
        3,
        "12",
        "Every member of a chess club plays every other member once, which takes 66 games. How many members are there?",
        `With $n$ members there are $\frac{n(n-1)}{2}$ games. So $n(n-1) = 132 = 12 \times 11$, and $n = 12$.`,
      ),
      hidden(
        posted(
          "Diagonals",
          4,
          "90",
          "How many diagonals does a convex polygon with 15 sides have?",
          `The corners make $\binom{15}{2} = 105$ pairs. Of those, 15 are sides, which leaves 90.`,
        )
      ),
    ],
  },
  Sample {
    family: Family { name: "Last digits", topic: "Number theory" },
    contents: [
      posted(
        "A power of seven",
        3,
        "3",
        `What is the last digit of $7^{2027}$?`,
        `The last digits of $7, 7^2, 7^3, \dots$ go 7, 9, 3, 1, and then repeat. Since $2027 \equiv 3 \pmod{4}$, we want the third of those.`,
      ),
      posted(
        "Two powers",
        4,
        "7",
        `What is the last digit of $3^{50} + 2^{51}$?`,
        `Last digits repeat after four steps, so $3^{50}$ ends like $3^2 = 9$, and $2^{51}$ ends like $2^3 = 8$. Then $9 + 8 = 17$.`,
      ),
      hidden(
        posted(
          "A power of eight",
          3,
          "6",
          `What is the last digit of $8^{100}$?`,
          "The last digits go 8, 4, 2, 6, and then repeat. Since 100 is a multiple of 4, we want the fourth.",
        )
      ),
    ],
  },
  Sample {
    family: Family { name: "Long sums", topic: "Algebra" },
    contents: [
      posted(
        "Ninety-nine fractions",
        5,
        "99/100",
        `Find the exact value of $$\frac{1}{1 \cdot 2} + \frac{1}{2 \cdot 3} + \cdots + \frac{1}{99 \cdot 100}.$$`,
        `Each term splits in two: $$\frac{1}{n(n+1)} = \frac{1}{n} - \frac{1}{n+1}.$$ Everything cancels except the two ends, which leaves $1 - \frac{1}{100}$.`,
      ),
      posted(
        "Roots below the line",
        8,
        "9",
        `Find the exact value of $$\frac{1}{\sqrt{1} + \sqrt{2}} + \frac{1}{\sqrt{2} + \sqrt{3}} + \cdots + \frac{1}{\sqrt{99} + \sqrt{100}}.$$`,
        `Multiply the top and bottom of each term by $\sqrt{n+1} - \sqrt{n}$, and the bottom becomes 1. The sum then collapses to $\sqrt{100} - \sqrt{1}$.`,
      ),
    ],
  },
  Sample {
    family: Family { name: "Circles in triangles", topic: "Geometry" },
    contents: [
      posted(
        "A snug circle",
        5,
        "3",
        "A right triangle has legs of 8 and 15. What is the radius of the largest circle that fits inside it?",
        `The hypotenuse is 17. Joining the center to the corners cuts the triangle into three, each of height $r$. So its area is $$\frac{r(8 + 15 + 17)}{2} = 60.$$`,
      ),
      posted(
        "Around the outside",
        6,
        "56",
        "A right triangle has a hypotenuse of 25, and its inscribed circle has a radius of 3. What is its perimeter?",
        `The two tangents from each corner are equal, so the legs add up to $25 + 2r = 31$. The perimeter is $31 + 25$.`,
      ),
    ],
  },
  Sample {
    family: Family { name: "At least one", topic: "Probability" },
    contents: [
      posted(
        "Hoping for a six",
        2,
        "11/36",
        "Two fair dice are rolled. What is the probability of at least one six? Give a fraction.",
        `The probability of no six is $\frac{5}{6} \times \frac{5}{6} = \frac{25}{36}$. Take that from 1.`,
      ),
      posted(
        "Five coins",
        2,
        "31/32",
        "Five fair coins are tossed. What is the probability of at least one head? Give a fraction.",
        `Only one of the $2^5 = 32$ outcomes has no head.`,
      ),
    ],
  },
]
