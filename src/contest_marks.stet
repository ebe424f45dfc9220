// Marks a contest's saved answers, and gives each student who sat it a score and a place.
import server/backend { Staff }
import ./access
import ./marking { Scheme }
import ./rows { FixedProblem, Placing }
import ./state { State }

// Returns each sitter's id and placing, by the answers that the problems have now.
pub fn place_sitters(
  db: State,
  teacher: Staff,
  id: Str,
  paper: [FixedProblem],
) -> List<(Text, Placing)> {
  claim if succeeds { are_the_results(result, db, id, paper) }

  schemes = paper.map(fixed => Scheme(access.solution(db, teacher, fixed.problem_id)))
  student_ids = sitter_ids(db, id)
  marks = student_ids.map(student_id => marks_of(db, id, student_id, schemes))
  scores = marks.map(it => paper_score(it, paper))
  placings = List.filled_by(student_ids.size, i => {
    place = 1 + scores.count(it => it > scores[i])
    (copy student_ids[i], Placing { marks: marks[i], score: scores[i], place })
  })

  // The proof is slow to find without these.
  prove placings.map(it => it.0) == student_ids and placings.map(it => it.1.score) == scores
  prove every (student_id, placing) in placings { is_marked(placing, db, id, student_id, paper) }
  placings
}

fn sitter_ids(db: State, id: Str) -> List<Text> {
  claim result.all_distinct(it => it)
  claim every student_id: Text {
    result.has(student_id) == (db.sittings.row((id, student_id)) is not none)
  }

  db.sittings.all().under(id).keys().map(((_, student_id)) => copy student_id)
}

fn marks_of(db: State, id: Str, student_id: Str, schemes: [Scheme]) -> List<Bool> {
  List.filled_by(schemes.size, i => {
    db.contest_answers.get((id, student_id, i)) is some(answer) and schemes[i].accepts(answer)
  })
}

fn paper_score(marks: [Bool], paper: [FixedProblem]) -> Int {
  claim result == points_for(marks, paper)

  var score = 0
  for i, is_right in marks {
    invariant score == points_for(marks[..i], paper)

    if is_right { score += paper[i].points }
  }

  score
}

// ## What the placings promise

// Each student who sat it is there once, and their place is 1 more than how many scored higher.
pub spec fn are_the_results(
  placings: [(Text, Placing)],
  db: State,
  id: Str,
  paper: [FixedProblem],
) -> Bool {
  placings.all_distinct(it => it.0)
    and every student_id: Text {
      placings.any(it => it.0 == student_id) == (db.sittings.row((id, student_id)) is not none)
    }
    and every (student_id, placing) in placings { is_marked(placing, db, id, student_id, paper) }
    and every (_, placing) in placings {
      placing.place == 1 + placings.count(((_, other)) => other.score > placing.score)
    }
}

spec fn is_marked(
  placing: Placing,
  db: State,
  id: Str,
  student_id: Str,
  paper: [FixedProblem],
) -> Bool {
  placing.marks.size == paper.size
    and every i in 0..paper.size {
      placing.marks[i]
        == (db.contest_answers.row((id, student_id, i)) is some(answer)
          and access.saved_solution(db, paper[i].problem_id) is some(solution)
          and marking.accepts(solution, answer))
    }
    and placing.score == points_for(placing.marks, paper)
}

spec fn points_for(marks: [Bool], paper: [FixedProblem]) -> Int {
  range_list(0, marks.size).sum(i => if marks[i] { Int(paper[i].points) } else { 0 })
}
