// Counts a published contest's right answers as solved in practice.
import ./access
import ./rows { Credit, FixedProblem, Outcome, Placing }
import ./state { State }

// Fixes what each right answer will earn, by its problem as it is now. `pay` then hands that out.
pub fn grant(edit db: State, contest_id: Str, paper: [FixedProblem], placings: [(Text, Placing)]) {
  claim only_grants(old db, db, contest_id, paper, placings)
  claim every i in 0..paper.size { counts_each(db, paper[i].problem_id, i, placings) }

  for position, fixed in paper {
    problem = db.problems.get(fixed.problem_id) else panic("a problem on a paper stays")
    if not problem.is_posted { continue }
    for done, (student_id, placing) in placings {
      invariant every i in 0..position { counts_each(db, paper[i].problem_id, i, placings) }
      invariant counts_each(db, fixed.problem_id, position, placings[..done])

      key = (fixed.problem_id, student_id)
      if not placing.marks[position] or db.outcomes.has(key) or db.credits.has(key) { continue }
      answer = db.contest_answers.get((contest_id, student_id, position))
        else panic("only a saved answer is marked right")
      db.credits.insert(key, Credit { contest_id, position, answer, points: problem.points })
      db.unpaid_credits.put(key, ())
    }
  }
}

// An entrant of a running contest has to wait, or the standings would show them how they were
// marked. So call this whenever a contest stops running, too.
pub fn pay(edit db: State, now: Moment) {
  claim only_pays(old db, db, now)
  claim every key: (Text, Text) {
    if db.unpaid_credits.row(key) is not none { has_to_wait(db, key, now) }
  }

  // The store is much quicker to remove a change's own new rows from the end.
  keys = db.unpaid_credits.all().reversed().keys()
  for done, key in keys {
    invariant only_pays(old db, db, now)
    invariant every i in 0..done {
      db.unpaid_credits.row(keys[i]) is none or has_to_wait(db, keys[i], now)
    }

    (_, student_id) = key
    if access.is_competing(db, student_id, now) { continue }
    credit = db.credits.get(key) else panic("no credit is ever removed")
    db.outcomes.insert(key, Outcome { verdict: credit.verdict(), at: now })
    db.unpaid_credits.remove(key)
  }
}

pub fn points_added(db: State, contest_id: Str, student_id: Str, paper: [FixedProblem]) -> Int {
  paper.sum(fixed => match db.credits.get((fixed.problem_id, student_id)) {
    some(credit) if credit.contest_id == contest_id => Int(credit.points)
    else => 0
  })
}

// ## What the credits promise

spec fn has_to_wait(db: State, key: (Text, Text), now: Moment) -> Bool {
  (_, student_id) = key
  access.is_competing(db, student_id, now)
}

// A right answer to this problem has nothing more to earn.
spec fn is_counted(db: State, key: (Text, Text)) -> Bool {
  (problem_id, _) = key
  db.problems.row(problem_id)?.is_posted != true
    or db.outcomes.row(key) is not none
    or db.credits.row(key) is not none
}

spec fn counts_each(
  db: State,
  problem_id: Str,
  position: Int,
  placings: [(Text, Placing)],
) -> Bool {
  every (student_id, placing) in placings {
    placing.marks.get(position) != true or is_counted(db, (problem_id, student_id))
  }
}

// Each credit is as it was, or is a new and unpaid one for a right answer.
spec fn only_grants(
  before: State,
  after: State,
  contest_id: Str,
  paper: [FixedProblem],
  placings: [(Text, Placing)],
) -> Bool {
  every key: (Text, Text) {
    (problem_id, student_id) = key
    (after.credits.row(key) == before.credits.row(key)
        and after.unpaid_credits.row(key) == before.unpaid_credits.row(key))
      or (not is_counted(before, key)
        and after.unpaid_credits.row(key) is not none
        and after.credits.row(key) is some(credit)
        and credit.contest_id == contest_id
        and credit.points == before.problems.row(problem_id)?.points
        and credit.answer == before.contest_answers.row((contest_id, student_id, credit.position))
        and paper.get(credit.position)?.problem_id == problem_id
        and any (sitter_id, placing) in placings {
          sitter_id == student_id and placing.marks.get(credit.position) == true
        })
  }
}

// Each outcome is as it was, or is a new one that pays a credit to someone who isn't in a contest.
spec fn only_pays(before: State, after: State, now: Moment) -> Bool {
  every key: (Text, Text) {
    (after.outcomes.row(key) == before.outcomes.row(key)
        and after.unpaid_credits.row(key) == before.unpaid_credits.row(key))
      or (before.outcomes.row(key) is none
        and not has_to_wait(before, key, now)
        and after.unpaid_credits.row(key) is none
        and before.credits.row(key) is some(credit)
        and after.outcomes.row(key)?.verdict == credit.verdict())
  }
}
