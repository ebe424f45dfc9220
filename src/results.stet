// The teachers' table of a contest's results.
part publishing

import calls { Seen }
import fields
import extra/text_order
import server/backend { Now, Staff }
import ./access
import ./account
import ./contest_marks
import ./contests { Summary }
import ./credits
import ./rows { FixedProblem, Placing }
import ./sitting
import ./state { State }

pub data MarkedProblem { key id: Text, title: Text, points: Int, answer_version: Int }

// An entrant who is absent has only a name.
pub data Line {
  student_id: Text,
  name: Text,
  answers: List<Text> = [],
  marks: List<Bool> = [],
  score: Int? = none,
  place: Int? = none,
}

pub data Results { summary: Summary, problems: List<MarkedProblem>, lines: List<Line> }

pub Line is fields.Fields

export query of_contest(teacher: Staff, db: State, id: Text) -> Results {
  // What has been published is shown as it was saved, whatever has been edited since.
  claim if succeeds and db.stage(id) is :published {
    every line in result.lines {
      line.place is none
        or (db.placings.row((id, line.student_id)) is some(saved) and shows(line, saved))
    }
  }

  contest = access.contest(db, teacher, id)
  if db.stage(id) is :planned | :held_on_paper {
    fail calls.not_found("A contest only has results once it has been started on the site.")
  }

  paper = fixed_paper(db, teacher, id)
  placings = if db.stage(id) is :published {
    saved = db.placings.all().under(id).to_list()
    saved.map((((_, student_id), placing)) => (copy student_id, copy placing))
  } else {
    contest_marks.place_sitters(db, teacher, id, paper)
  }

  prove if db.stage(id) is :published {
    every (student_id, placing) in placings { db.placings.row((id, student_id)) == placing }
  }

  lines = sitters_lines(db, id, paper.size, placings)
  absent = contests.entrants(db, contest)
    .filter(entrant => not db.sittings.has((id, entrant.id)))
    .map(entrant => Line { student_id: entrant.id, name: entrant.name })
  Results {
    summary: contests.summary(db, id, contest),
    problems: marked_problems(db, teacher, paper),
    lines: lines + absent,
  }
}

fn sitters_lines(
  db: State,
  id: Str,
  problem_count: Size,
  placings: [(Text, Placing)],
) -> List<Line> {
  claim every line in result {
    any (student_id, placing) in placings { student_id == line.student_id and shows(line, placing) }
  }

  var lines = placings.map(((student_id, placing)) => Line {
    student_id,
    name: account.name_of(db, student_id),
    answers: List.filled_by(problem_count, i => Text(sitting.saved_answer(db, id, student_id, i))),
    marks: placing.marks,
    score: placing.score,
    place: placing.place,
  })

  text_order.sort_by(edit lines, line => line.name)
  lines.sort_by(line => line.place else never)
  lines
}

fn fixed_paper(db: State, teacher: Staff, id: Str) -> List<FixedProblem> {
  access.fixed_paper(db, teacher, id) else panic("starting a contest fixes its paper")
}

fn marked_problems(db: State, teacher: Staff, paper: [FixedProblem]) -> List<MarkedProblem> {
  paper.map(fixed => {
    problem = access.problem(db, teacher, fixed.problem_id)
    MarkedProblem {
      id: fixed.problem_id,
      title: problem.title,
      points: fixed.points,
      answer_version: problem.answer_version,
    }
  })
}

spec fn shows(line: Line, placing: Placing) -> Bool {
  line.marks == placing.marks and line.score == placing.score and line.place == placing.place
}
