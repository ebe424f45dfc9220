// What each rule in state.stet means. They compare the State before a change with the State after
// it, and read only the rows that differ.
import server/members { Members }
import ./access
import ./exposure
import ./marking
import ./roles { Role }
import ./state { State }

pub fn may_give_role(own_rank: Int, given_rank: Int) -> Bool {
  own_rank >= Role.admin.rank()
    or (own_rank >= Role.teacher.rank() and given_rank == Role.student.rank())
}

pub fn roster_follows_roles(db: State, accounts: Members) -> Bool {
  accounts.new_roles().all(given => {
    is_student = accounts.get(given.id) is some(member)
      and member.role == Role.student.rank()
      and not member.disabled
    is_student == (db.enrollments.get(given.id)?.is_current == true)
  })
}

pub fn leaves_teaching_alone(before: State, after: State) -> Bool {
  after.enrollments.all_changes(before.enrollments, (_, _, _) => false)
    and after.contests.all_changes(before.contests, (_, _, _) => false)
    and after.families.all_changes(before.families, (_, _, _) => false)
    and after.problems.all_changes(before.problems, (_, _, _) => false)
    and after.solutions.all_changes(before.solutions, (_, _, _) => false)
}

pub fn is_own_work(before: State, after: State, user_id: Str, rank: Int) -> Bool {
  is_student = rank == Role.student.rank()
  after.misses.all_changes(before.misses, (key, _, _) => is_student and key.1 == user_id)
    and after.outcomes.all_changes(before.outcomes, (key, _, _) => {
      (is_student and key.1 == user_id) or is_credited(after, key)
    })
    and after.openings.all_changes(before.openings, (key, _, _) => is_student and key.1 == user_id)
}

pub fn points_are_earned(before: State, after: State) -> Bool {
  after.outcomes.all_changes(before.outcomes, (key, _, outcome) => {
    some(:solved(answer, points)) = outcome?.verdict else return true
    if is_credited(after, key) { return true }
    before.problems.get(key.0)?.points == points and access.is_right_answer(before, key.0, answer)
  })
}

// The outcome is one that the student earned in a contest. contest_rules.stet says when they have.
fn is_credited(db: State, key: (Text, Text)) -> Bool {
  db.credits.get(key) is some(credit) and db.outcomes.get(key)?.verdict == credit.verdict()
}

// A student who could clear their misses would never have to pause, and could try every answer.
pub fn misses_only_grow(before: State, after: State) -> Bool {
  after.misses.all_changes(before.misses, (_, old_misses, new_misses) => {
    (new_misses?.count else 0) > (old_misses?.count else 0)
  })
}

// A new version brings students a notice, so it has to come with each such edit and with no other.
pub spec fn versions_follow_answers(before: State, after: State) -> Bool {
  every id: Text {
    if before.problems.row(id) is some(was) and after.problems.row(id) is some(now) {
      is_same =
        access.answers_in(before.solutions.row(id)) == access.answers_in(after.solutions.row(id))
      now.answer_version == was.answer_version + if is_same { 0 } else { 1 }
    }
  }
}

// Earlier releases saved answers in TeX, and those may stay until they're changed.
pub spec fn new_answers_are_plain(before: State, after: State) -> Bool {
  every id: Text {
    if access.answers_in(after.solutions.row(id)) is some((answer, _)) and marking.is_tex(answer) {
      access.answers_in(before.solutions.row(id)) is some((earlier, _)) and earlier == answer
    }
  }
}

pub fn openings_are_earned(before: State, after: State) -> Bool {
  after.openings.all_changes(before.openings, (key, _, _) => after.outcomes.has(key))
}

// This can be broken by opening a solution, or by moving its problem to another family.
pub fn openers_are_exposed(before: State, after: State) -> Bool {
  when_opened = after.openings.all_changes(before.openings, (key, _, _) => is_exposed(after, key))
  when_moved = after.problems.all_changes(before.problems, (id, old_problem, new_problem) => {
    (some(was), some(now)) = (old_problem, new_problem) else return true
    was.family_id == now.family_id or have_followed(after, id, now.family_id)
  })

  when_opened and when_moved
}

fn have_followed(db: State, problem_id: Str, family_id: Str) -> Bool {
  claim result == exposure.openers_have_seen(db, problem_id, family_id)

  db.openings.all().under(problem_id).keys().all(key => db.exposures.has((family_id, key.1)))
}

fn is_exposed(db: State, opening: (Text, Text)) -> Bool {
  (problem_id, student_id) = opening
  db.problems.get(problem_id) is some(problem) and db.exposures.has((problem.family_id, student_id))
}

pub fn exposures_have_openings(before: State, after: State) -> Bool {
  after.exposures.all_changes(before.exposures, (key, _, new_exposure) => {
    added = new_exposure else return true
    after.openings.has((added.problem_id, key.1))
  })
}

// Exposure can't be undone, so it mustn't reach a family that the student has seen nothing of.
pub fn exposures_fit_their_families(before: State, after: State) -> Bool {
  after.exposures.all_changes(before.exposures, (key, _, new_exposure) => {
    added = new_exposure else return true
    after.problems.get(added.problem_id)?.family_id == key.0
      or is_inherited(before, after, key.0, key.1)
  })
}

// Whether the student had seen some family that this change merges into the target. This reads
// every family's id, but only runs for a student whose problem had left before the merge.
fn is_inherited(before: State, after: State, target_id: Str, student_id: Str) -> Bool {
  before.families.all().keys().any(id => {
    is_merged(before, after, id, target_id) and before.exposures.has((id, student_id))
  })
}

fn is_merged(before: State, after: State, family_id: Str, target_id: Str) -> Bool {
  if after.families.has(family_id) { return false }
  problem_ids = before.problems.all_with_key(it => it.family, family_id).keys()
  problem_ids.all(id => after.problems.get(id)?.family_id == target_id)
}

pub fn problems_are_whole(before: State, after: State) -> Bool {
  State { families, problems, solutions, outcomes, .. } = after
  problems.all_changes(before.problems, (id, old_problem, new_problem) => match new_problem {
    some(problem) =>
      families.has(problem.family_id) and (old_problem is not none or solutions.has(id))
    none => outcomes.count_under(id) == 0
  })
    and solutions.all_changes(before.solutions, (id, _, _) => solutions.has(id) == problems.has(id))
    and families.all_changes(before.families, (id, _, _) => {
      families.has(id) or problems.count_by(it => it.family, id) == 0
    })
}
