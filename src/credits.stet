// Counts a published contest's right answers as solved in practice.
import ./access
import ./rows { Credit, FixedProblem, Outcome, Placing }
import ./state { State }

// Fixes what each right answer will earn, by its problem as it is now. `pay` then hands that out.
pub fn grant(edit db: State, contest_id: Str, paper: [FixedProblem], placings: [(Text, Placing)]) {
  for position, fixed in paper {
    problem = db.problems.get(fixed.problem_id) else panic("a problem on a paper stays")
    if not problem.is_posted { continue }
    for (student_id, placing) in placings {
      key = (fixed.problem_id, student_id)
      if not placing.marks[position] or db.outcomes.has(key) or db.credits.has(key) { continue }
      answer = db.contest_answers.get((contest_id, student_id, position))
        else panic("only a saved answer is marked right")
      db.credits.insert(key, Credit { contest_id, position, answer, points: problem.points })
      db.unpaid_credits.put(key, ())
    }
  }
}

// An entrant of a running contest has to wait, or the standings would show them how they were
// marked. So call this whenever a contest stops running, too.
pub fn pay(edit db: State, now: Moment) {
  // The store is much quicker to remove a change's own new rows from the end.
  for key in db.unpaid_credits.all().reversed().keys() {
    if access.is_competing(db, key.1, now) { continue }
    credit = db.credits.get(key) else panic("no credit is ever removed")
    db.outcomes.insert(key, Outcome { verdict: credit.verdict(), at: now })
    db.unpaid_credits.remove(key)
  }
}

pub fn points_added(db: State, contest_id: Str, student_id: Str, paper: [FixedProblem]) -> Int {
  paper.sum(fixed => match db.credits.get((fixed.problem_id, student_id)) {
    some(credit) if credit.contest_id == contest_id => Int(credit.points)
    else => 0
  })
}
