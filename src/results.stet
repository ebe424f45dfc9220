// A contest's marks and places, as teachers see them and publish them.
import calls { Seen }
import fields
import extra/text_order
import server/backend { Now, Staff }
import ./access
import ./account
import ./contests { Summary }
import ./credits
import ./marking { Scheme }
import ./rows { FixedProblem, Placing }
import ./sitting
import ./state { State }

pub data MarkedProblem { key id: Text, title: Text, points: Int, answer_version: Int }

// An entrant who is absent has only a name.
pub data Line {
  student_id: Text,
  name: Text,
  answers: List<Text> = [],
  marks: List<Bool> = [],
  score: Int? = none,
  place: Int? = none,
}

pub data Results { summary: Summary, problems: List<MarkedProblem>, lines: List<Line> }

pub Line is fields.Fields

export query of_contest(teacher: Staff, db: State, id: Text) -> Results {
  // What has been published is shown as it was saved, whatever has been edited since.
  claim if succeeds and db.stage(id) is :published {
    every line in result.lines {
      line.place is none
        or (db.placings.row((id, line.student_id)) is some(saved) and shows(line, saved))
    }
  }

  contest = access.contest(db, teacher, id)
  if db.stage(id) is :planned | :held_on_paper {
    fail calls.not_found("A contest only has results once it has been started on the site.")
  }

  paper = fixed_paper(db, teacher, id)
  placings = if db.stage(id) is :published {
    db.placings.all().under(id).to_list().map(((key, placing)) => (copy key.1, copy placing))
  } else {
    present_placings(db, teacher, id, paper)
  }

  prove if db.stage(id) is :published {
    every it in placings { db.placings.row((id, it.0)) == it.1 }
  }

  lines = sitters_lines(db, id, paper.size, placings)
  absent = contests.entrants(db, contest)
    .filter(entrant => not db.sittings.has((id, entrant.id)))
    .map(entrant => Line { student_id: entrant.id, name: entrant.name })
  Results {
    summary: contests.summary(db, id, contest),
    problems: marked_problems(db, teacher, paper),
    lines: lines + absent,
  }
}

fn sitters_lines(
  db: State,
  id: Str,
  problem_count: Size,
  placings: [(Text, Placing)],
) -> List<Line> {
  claim every line in result {
    any it in placings { it.0 == line.student_id and shows(line, it.1) }
  }

  var lines = placings.map(((student_id, placing)) => Line {
    student_id,
    name: account.name_of(db, student_id),
    answers: List.filled_by(problem_count, i => Text(sitting.saved_answer(db, id, student_id, i))),
    marks: placing.marks,
    score: placing.score,
    place: placing.place,
  })

  text_order.sort_by(edit lines, line => line.name)
  lines.sort_by(line => line.place else never)
  lines
}

// Publishing is for good, so it's refused if the marks have been worked out afresh since they were
// shown.
export mutation publish(
  teacher: Staff,
  edit db: State,
  now: Now,
  id: Text,
  seen: Seen<List<MarkedProblem>>,
) {
  claim if succeeds { db.stage(id) is :published }
  claim identical(db, State {
    ..old db,
    stages: db.stages,
    placings: db.placings,
    credits: db.credits,
    unpaid_credits: db.unpaid_credits,
    outcomes: db.outcomes,
  })

  // Everyone who sat it is saved with their marks, score and place, by the answers as they are now.
  claim if succeeds {
    access.saved_paper(db, id) is some(fixed) and any results: List<(Text, Placing)> {
      are_the_results(results, old db, id, fixed)
        and every it in results { db.placings.row((id, it.0)) == it.1 }
    }
  }

  // A right answer to a posted problem earns what that's now worth, unless they'd finished it.
  claim if succeeds and access.saved_paper(db, id) is some(fixed) {
    every student_id: Text {
      every i in 0..fixed.size {
        if db.sittings.row((id, student_id)) is not none
            and db.placings.row((id, student_id))?.marks.get(i) == true {
          counts_in_practice(old db, db, now, id, (fixed[i].problem_id, student_id))
        }
      }
    }
  }

  _ = access.contest(db, teacher, id)
  if db.stage(id).as_of(now) is not :ended {
    fail calls.invalid("A contest is published once, after it has ended.")
  }

  paper = fixed_paper(db, teacher, id)
  seen.check_unchanged(marked_problems(db, teacher, paper))
  placings = present_placings(db, teacher, id, paper)
  for done, (student_id, placing) in placings {
    invariant every key: (Text, Text) {
      key.0 == id or db.placings.row(key) == (old db).placings.row(key)
    }

    invariant every i in 0..done { db.placings.row((id, placings[i].0)) == placings[i].1 }

    db.placings.put((id, student_id), placing)
  }

  db.stages.put(id, :published)
  credits.grant(edit db, id, paper, placings)
  credits.pay(edit db, now)
}

fn fixed_paper(db: State, teacher: Staff, id: Str) -> List<FixedProblem> {
  access.fixed_paper(db, teacher, id) else panic("starting a contest fixes its paper")
}

fn marked_problems(db: State, teacher: Staff, paper: [FixedProblem]) -> List<MarkedProblem> {
  paper.map(fixed => {
    problem = access.problem(db, teacher, fixed.problem_id)
    MarkedProblem {
      id: fixed.problem_id,
      title: problem.title,
      points: fixed.points,
      answer_version: problem.answer_version,
    }
  })
}

// Marks everyone who has sat the contest by the answers that its problems have now.
fn present_placings(
  db: State,
  teacher: Staff,
  id: Str,
  paper: [FixedProblem],
) -> List<(Text, Placing)> {
  claim if succeeds { are_the_results(result, db, id, paper) }

  schemes = paper.map(fixed => Scheme(access.solution(db, teacher, fixed.problem_id)))
  student_ids = sitter_ids(db, id)
  marks = student_ids.map(student_id => marks_of(db, id, student_id, schemes))
  scores = marks.map(it => score_of(it, paper))
  placings = List.filled_by(student_ids.size, i => {
    place = 1 + scores.count(it => it > scores[i])
    (copy student_ids[i], Placing { marks: marks[i], score: scores[i], place })
  })

  // The proof is slow to find without these.
  prove placings.map(it => it.0) == student_ids and placings.map(it => it.1.score) == scores
  prove every it in placings { is_marked(it.1, db, id, it.0, paper) }
  placings
}

fn sitter_ids(db: State, id: Str) -> List<Text> {
  claim result.all_distinct(it => it)
  claim every student_id: Text {
    result.has(student_id) == (db.sittings.row((id, student_id)) is not none)
  }

  db.sittings.all().under(id).keys().map(key => copy key.1)
}

fn marks_of(db: State, id: Str, student_id: Str, schemes: [Scheme]) -> List<Bool> {
  List.filled_by(schemes.size, i => {
    db.contest_answers.get((id, student_id, i)) is some(answer) and schemes[i].accepts(answer)
  })
}

fn score_of(marks: [Bool], paper: [FixedProblem]) -> Int {
  claim result == points_for(marks, paper)

  var score = 0
  for i, is_right in marks {
    invariant score == points_for(marks[..i], paper)

    if is_right { score += paper[i].points }
  }

  score
}

// ## What the results promise

// Each student who sat it is there once, and their place is 1 more than how many scored higher.
spec fn are_the_results(
  placings: [(Text, Placing)],
  db: State,
  id: Str,
  paper: [FixedProblem],
) -> Bool {
  placings.all_distinct(it => it.0)
    and every student_id: Text {
      placings.any(it => it.0 == student_id) == (db.sittings.row((id, student_id)) is not none)
    }
    and every it in placings { is_marked(it.1, db, id, it.0, paper) }
    and every it in placings {
      it.1.place == 1 + placings.count(other => other.1.score > it.1.score)
    }
}

spec fn is_marked(
  placing: Placing,
  db: State,
  id: Str,
  student_id: Str,
  paper: [FixedProblem],
) -> Bool {
  placing.marks.size == paper.size
    and every i in 0..paper.size {
      placing.marks[i]
        == (db.contest_answers.row((id, student_id, i)) is some(answer)
          and access.saved_solution(db, paper[i].problem_id) is some(solution)
          and marking.accepts(solution, answer))
    }
    and placing.score == points_for(placing.marks, paper)
}

spec fn points_for(marks: [Bool], paper: [FixedProblem]) -> Int {
  range_list(0, marks.size).sum(i => if marks[i] { Int(paper[i].points) } else { 0 })
}

spec fn counts_in_practice(
  before: State,
  after: State,
  now: Moment,
  id: Str,
  work: (Text, Text),
) -> Bool {
  is_unfinished = before.outcomes.row(work) is none and before.credits.row(work) is none
  if is_unfinished and before.problems.row(work.0) is some(problem) and problem.is_posted {
    after.credits.row(work) is some(credit)
      and credit.contest_id == id
      and credit.points == problem.points
      and (after.outcomes.row(work)?.points() == problem.points
        or access.is_competing(after, work.1, now))
  }
}

spec fn shows(line: Line, placing: Placing) -> Bool {
  line.marks == placing.marks and line.score == placing.score and line.place == placing.place
}
