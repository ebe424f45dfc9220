// The rules for who counts as exposed to which family.
import server/saved_state { Checks, Tx }
import ../exposure
import ../roles { Role }
import ../state { State }

pub fn check_change(before: State, after: State, edit tx: Tx) {
  is_teacher = tx.role >= Role.teacher.rank()

  kept_exposure = tx.keeps_rule(
    "exposure is never taken back",
    after.openings.all_old_rows(before.openings, _ => false)
      and after.exposures.all_old_rows(before.exposures, _ => false),
  )
  proved require kept_exposure

  kept_own_exposure = tx.keeps_rule(
    "only a teacher's change exposes someone else",
    is_teacher or exposes_only(before, after, tx.user_id),
  )
  proved require kept_own_exposure

  kept_to_family = tx.keeps_rule(
    "a student is only exposed to the family of a problem that they opened, or by a merge",
    exposures_fit_their_families(before, after),
  )
  proved require kept_to_family

  if not tx.skips_proof {
    proved require if is_fair(before) { is_fair(after) }
  }
}

pub fn check_rows(before: State, after: State, edit checks: Checks) {
  kept_exposed = checks.keeps_rule(
    "whoever has opened a solution is exposed to its family",
    openers_are_exposed(before, after),
  )
  proved require kept_exposed

  kept_reasons = checks.keeps_rule(
    "nobody is exposed without having opened a solution",
    exposures_have_openings(before, after),
  )
  proved require kept_reasons
}

fn exposes_only(before: State, after: State, user_id: Str) -> Bool {
  after.exposures.all_changes(before.exposures, ((_, student_id), _, _) => student_id == user_id)
}

// Exposure can't be undone, so it mustn't reach a family that the student has opened nothing of.
fn exposures_fit_their_families(before: State, after: State) -> Bool {
  after.exposures.all_changes(before.exposures, ((family_id, student_id), _, new_exposure) => {
    added = new_exposure else return true
    after.problems.get(added.problem_id)?.family_id == family_id
      or is_inherited(before, after, family_id, student_id)
  })
}

// Whether the student was exposed to a family that this change merges into the target. This reads
// every family's id, but only runs for a student whose problem had left before the merge.
fn is_inherited(before: State, after: State, target_id: Str, student_id: Str) -> Bool {
  before.families.all().keys().any(id => {
    is_merged(before, after, id, target_id) and before.exposures.has((id, student_id))
  })
}

fn is_merged(before: State, after: State, family_id: Str, target_id: Str) -> Bool {
  if after.families.has(family_id) { return false }
  problem_ids = before.problems.all_with_key(it => it.family, family_id).keys()
  problem_ids.all(id => after.problems.get(id)?.family_id == target_id)
}

// This can be broken by opening a solution, or by moving its problem to another family.
fn openers_are_exposed(before: State, after: State) -> Bool {
  when_opened = after.openings.all_changes(before.openings, (key, _, _) => is_exposed(after, key))
  when_moved = after.problems.all_changes(before.problems, (id, old_problem, new_problem) => {
    (some(was), some(now)) = (old_problem, new_problem) else return true
    was.family_id == now.family_id or have_followed(after, id, now.family_id)
  })

  when_opened and when_moved
}

fn have_followed(db: State, problem_id: Str, family_id: Str) -> Bool {
  claim result == exposure.openers_are_exposed_to(db, problem_id, family_id)

  openings = db.openings.all().under(problem_id).keys()
  openings.all(((_, student_id)) => db.exposures.has((family_id, student_id)))
}

fn is_exposed(db: State, opening: (Text, Text)) -> Bool {
  (problem_id, student_id) = opening
  db.problems.get(problem_id) is some(problem) and db.exposures.has((problem.family_id, student_id))
}

fn exposures_have_openings(before: State, after: State) -> Bool {
  after.exposures.all_changes(before.exposures, ((_, student_id), _, new_exposure) => {
    added = new_exposure else return true
    after.openings.has((added.problem_id, student_id))
  })
}

// The rules look at one change. This is what they add up to, for all of the rows: nobody has opened
// a solution unearned, or could pass for fresh to the family that it's in today.
pub spec fn is_fair(db: State) -> Bool {
  every key: (Text, Text) {
    (problem_id, student_id) = key
    if db.openings.row(key) is not none {
      db.outcomes.row(key) is not none
        and db.problems.row(problem_id) is some(problem)
        and db.exposures.row((problem.family_id, student_id)) is not none
    }
  }
}

pub proof fn a_new_site_is_fair() { claim is_fair(State {}) }
