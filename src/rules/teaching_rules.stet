// The rules for what teachers write: who may change it, and how problems, solutions and families
// fit together.
import server/saved_state { Checks, Tx }
import ../access
import ../marking
import ../roles { Role }
import ../state { State }

pub fn check_change(before: State, after: State, edit tx: Tx) {
  is_teacher = tx.role >= Role.teacher.rank()

  kept_teaching = tx.keeps_rule(
    "only a teacher can change what teachers write",
    is_teacher or leaves_teaching_alone(before, after),
  )
  proved require kept_teaching

  if not tx.skips_proof {
    proved require versions_follow_answers(before, after)
    proved require new_answers_are_plain(before, after)
  }
}

pub fn check_rows(before: State, after: State, edit checks: Checks) {
  kept_whole = checks.keeps_rule(
    "a problem has a family and a solution, and stays once anyone has finished it",
    problems_are_whole(before, after),
  )
  proved require kept_whole
}

fn leaves_teaching_alone(before: State, after: State) -> Bool {
  after.enrollments.all_changes(before.enrollments, (_, _, _) => false)
    and after.contests.all_changes(before.contests, (_, _, _) => false)
    and after.families.all_changes(before.families, (_, _, _) => false)
    and after.problems.all_changes(before.problems, (_, _, _) => false)
    and after.solutions.all_changes(before.solutions, (_, _, _) => false)
}

// A new version brings students a notice, so it has to come with each such edit and with no other.
spec fn versions_follow_answers(before: State, after: State) -> Bool {
  every id: Text {
    if before.problems.row(id) is some(was) and after.problems.row(id) is some(now) {
      is_same =
        access.answers_in(before.solutions.row(id)) == access.answers_in(after.solutions.row(id))
      now.answer_version == was.answer_version + if is_same { 0 } else { 1 }
    }
  }
}

// Earlier releases saved answers in TeX, and those may stay until they're changed.
pub spec fn new_answers_are_plain(before: State, after: State) -> Bool {
  every id: Text {
    if access.answers_in(after.solutions.row(id)) is some((answer, _)) and marking.is_tex(answer) {
      access.answers_in(before.solutions.row(id)) is some((earlier, _)) and earlier == answer
    }
  }
}

fn problems_are_whole(before: State, after: State) -> Bool {
  State { families, problems, solutions, outcomes, .. } = after
  problems.all_changes(before.problems, (id, old_problem, new_problem) => match new_problem {
    some(problem) =>
      families.has(problem.family_id) and (old_problem is not none or solutions.has(id))
    none => outcomes.count_under(id) == 0
  })
    and solutions.all_changes(before.solutions, (id, _, _) => solutions.has(id) == problems.has(id))
    and families.all_changes(before.families, (id, _, _) => {
      families.has(id) or problems.count_by(it => it.family, id) == 0
    })
}
