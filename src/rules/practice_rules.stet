// The rules for a student's tries, points and openings.
import server/saved_state { Checks, Tx }
import ../access
import ../roles { Role }
import ../state { State }
import ./credit_rules { is_credited }

pub fn check_change(before: State, after: State, edit tx: Tx) {
  kept_own_work = tx.keeps_rule(
    "only a student answers, gives up or opens a solution, and only for themselves",
    is_own_work(before, after, tx.user_id, tx.role),
  )
  proved require kept_own_work

  kept_points = tx.keeps_rule(
    "only the right answer earns a problem's points",
    points_are_earned(before, after),
  )
  proved require kept_points

  kept_misses = tx.keeps_rule("a wrong answer stays counted", misses_only_grow(before, after))
  proved require kept_misses

  kept_outcomes = tx.keeps_rule(
    "solving or giving up is for good",
    after.outcomes.all_old_rows(before.outcomes, _ => false),
  )
  proved require kept_outcomes
}

pub fn check_rows(before: State, after: State, edit checks: Checks) {
  kept_earned = checks.keeps_rule(
    "a solution is only opened after solving or giving up",
    openings_are_earned(before, after),
  )
  proved require kept_earned
}

fn is_own_work(before: State, after: State, user_id: Str, rank: Int) -> Bool {
  is_student = rank == Role.student.rank()
  after.misses.all_changes(before.misses, (key, _, _) => is_student and is_by(key, user_id))
    and after.outcomes.all_changes(before.outcomes, (key, _, _) => {
      (is_student and is_by(key, user_id)) or is_credited(after, key)
    })
    and after.openings.all_changes(
      before.openings,
      (key, _, _) => is_student and is_by(key, user_id),
    )
}

fn is_by(work: (Text, Text), user_id: Str) -> Bool {
  (_, student_id) = work
  student_id == user_id
}

pub fn points_are_earned(before: State, after: State) -> Bool {
  after.outcomes.all_changes(before.outcomes, (key, _, outcome) => {
    (problem_id, _) = key
    some(:solved(answer, points)) = outcome?.verdict else return true
    if is_credited(after, key) { return true }
    before.problems.get(problem_id)?.points == points
      and access.is_right_answer(before, problem_id, answer)
  })
}

// A student who could clear their misses would never have to pause, and could try every answer.
fn misses_only_grow(before: State, after: State) -> Bool {
  after.misses.all_changes(before.misses, (_, old_misses, new_misses) => {
    (new_misses?.count else 0) > (old_misses?.count else 0)
  })
}

fn openings_are_earned(before: State, after: State) -> Bool {
  after.openings.all_changes(before.openings, (key, _, _) => after.outcomes.has(key))
}
