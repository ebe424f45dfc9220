// The rules for credits, which are the practice points that right contest answers earn.
import server/saved_state { Tx }
import ../access
import ../rows { Credit }
import ../state { State }

pub fn check_change(before: State, after: State, edit tx: Tx) {
  kept_credits = tx.keeps_rule(
    "a contest only counts in practice as it's published, for a student's own right answers",
    credits_are_earned(before, after),
  )
  proved require kept_credits

  if not tx.skips_proof {
    proved require credits_fit_their_papers(before, after)
    proved require if honors_credits(before) { honors_credits(after) }
  }
}

fn credits_are_earned(before: State, after: State) -> Bool {
  after.credits.all_changes(before.credits, (key, old_credit, new_credit) => {
    (none, some(credit)) = (old_credit, new_credit) else return false
    (problem_id, student_id) = key
    Credit { contest_id, position, answer, points } = credit
    before.stage(contest_id) is not :published
      and after.stage(contest_id) is :published
      and after.placings.get((contest_id, student_id))?.marks.get(position) == true
      and before.contest_answers.get((contest_id, student_id, position)) == answer
      and not before.outcomes.has(key)
      and before.problems.get(problem_id) is some(problem)
      and problem.is_posted
      and problem.points == points
  })
}

// The rule above can't read a paper, so this adds that the answer was to that problem.
spec fn credits_fit_their_papers(before: State, after: State) -> Bool {
  every key: (Text, Text) {
    (problem_id, _) = key
    if before.credits.row(key) is none and after.credits.row(key) is some(credit) {
      access.paper_in(before.fixed_papers.row(credit.contest_id)) is some(paper)
        and paper.get(credit.position)?.problem_id == problem_id
    }
  }
}

// Nobody loses the points that a contest has earned them. Each credit has been paid in full, or
// else is waiting for a contest that its student is in, and whose end hasn't been saved.
spec fn honors_credits(db: State) -> Bool {
  every key: (Text, Text) {
    (_, student_id) = key
    if db.unpaid_credits.row(key) is not none {
      db.credits.row(key) is not none and db.outcomes.row(key) is none and any id: Text {
        db.stage(id) is :running(_) and access.is_entrant(db, student_id, id)
      }
    } else if db.credits.row(key) is some(credit) {
      db.outcomes.row(key)?.verdict == :solved(credit.answer, credit.points)
    }
  }
}

pub proof fn a_new_site_honors_credits() { claim honors_credits(State {}) }

// The outcome pays a credit. practice_rules.stet lets anyone's change save such an outcome, and
// doesn't mark its answer again.
pub fn is_credited(db: State, key: (Text, Text)) -> Bool {
  db.credits.get(key) is some(credit) and db.outcomes.get(key)?.verdict == credit.verdict()
}
