// A contest's marks and places, as teachers see them and publish them.
import calls { Seen }
import fields
import extra/text_order
import server/backend { Now, Staff }
import ./access
import ./account
import ./contests { Summary }
import ./marking
import ./rows { FixedProblem, Placing, Solution }
import ./sitting
import ./state { State }

pub data MarkedProblem { key id: Text, title: Text, points: Int, answer_version: Int }

// An entrant who is absent has only a name.
pub data Line {
  student_id: Text,
  name: Text,
  answers: List<Text> = [],
  marks: List<Bool> = [],
  score: Int? = none,
  place: Int? = none,
}

pub data Results { summary: Summary, problems: List<MarkedProblem>, lines: List<Line> }

pub Line is fields.Fields

export query of_contest(teacher: Staff, db: State, id: Text) -> Results {
  contest = access.contest(db, teacher, id)
  if db.stage(id) is :planned | :held_on_paper {
    fail calls.not_found("A contest only has results once it has been started on the site.")
  }

  paper = fixed_paper(db, teacher, id)
  placings = if db.stage(id) is :published {
    db.placings.all().under(id).to_list().map(((key, placing)) => (copy key.1, copy placing))
  } else {
    present_placings(db, teacher, id, paper)
  }

  var lines = placings.map(((student_id, placing)) => Line {
    student_id,
    name: account.name_of(db, student_id),
    answers: List.filled_by(paper.size, i => Text(sitting.saved_answer(db, id, student_id, i))),
    marks: placing.marks,
    score: placing.score,
    place: placing.place,
  })

  text_order.sort_by(edit lines, line => line.name)
  lines.sort_by(line => line.place else never)
  absent = contests.entrants(db, contest)
    .filter(entrant => not db.sittings.has((id, entrant.id)))
    .map(entrant => Line { student_id: entrant.id, name: entrant.name })
  Results {
    summary: contests.summary(db, id, contest),
    problems: marked_problems(db, teacher, paper),
    lines: lines + absent,
  }
}

// Publishing is for good, so it's refused if the marks have been worked out afresh since they were
// shown.
export mutation publish(
  teacher: Staff,
  edit db: State,
  now: Now,
  id: Text,
  seen: Seen<List<MarkedProblem>>,
) {
  _ = access.contest(db, teacher, id)
  if db.stage(id).as_of(now) is not :ended {
    fail calls.invalid("A contest is published once, after it has ended.")
  }

  paper = fixed_paper(db, teacher, id)
  seen.check_unchanged(marked_problems(db, teacher, paper))
  for (student_id, placing) in present_placings(db, teacher, id, paper) {
    db.placings.put((id, student_id), placing)
  }

  db.stages.put(id, :published)
}

fn fixed_paper(db: State, teacher: Staff, id: Str) -> List<FixedProblem> {
  access.fixed_paper(db, teacher, id) else panic("starting a contest fixes its paper")
}

fn marked_problems(db: State, teacher: Staff, paper: [FixedProblem]) -> List<MarkedProblem> {
  paper.map(fixed => {
    problem = access.problem(db, teacher, fixed.problem_id)
    MarkedProblem {
      id: fixed.problem_id,
      title: problem.title,
      points: fixed.points,
      answer_version: problem.answer_version,
    }
  })
}

// Marks everyone who has sat the contest by the answers that its problems have now.
fn present_placings(
  db: State,
  teacher: Staff,
  id: Str,
  paper: [FixedProblem],
) -> List<(Text, Placing)> {
  solutions = paper.map(fixed => access.solution(db, teacher, fixed.problem_id))
  student_ids = db.sittings.all().under(id).keys().map(key => copy key.1)
  marks = student_ids.map(student_id => marks_of(db, id, student_id, solutions))
  scores = marks.map(it => score_of(it, paper))
  List.filled_by(
    student_ids.size,
    i => (
      copy student_ids[i],
      Placing { marks: marks[i], score: scores[i], place: 1 + scores.count(it => it > scores[i]) },
    ),
  )
}

fn marks_of(db: State, id: Str, student_id: Str, solutions: [Solution]) -> List<Bool> {
  List.filled_by(solutions.size, i => {
    db.contest_answers.get((id, student_id, i)) is some(answer)
      and marking.accepts(solutions[i], answer)
  })
}

fn score_of(marks: [Bool], paper: [FixedProblem]) -> Int {
  var score = 0
  for i, is_right in marks {
    if is_right { score += paper[i].points }
  }

  score
}
