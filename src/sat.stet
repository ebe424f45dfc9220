// Which students have met a family on a contest's paper. That isn't exposure, and it isn't saved by
// family, so it goes wherever the problem goes.
import server/backend { Staff }
import ./access
import ./state { State }

// The ids of the contests whose fixed papers have a problem that's now in a family, by family.
pub type ContestsByFamily = Map<Text, List<Text>>

pub fn contests_by_family(db: State, teacher: Staff) -> ContestsByFamily {
  var found: ContestsByFamily = Map()
  for contest_id in db.fixed_papers.all().keys() {
    for fixed in access.fixed_paper(db, teacher, contest_id) else [] {
      problem = db.problems.get(fixed.problem_id) else panic("a problem on a paper isn't deleted")
      found.get_or_insert(problem.family_id, []).push(contest_id)
    }
  }

  found
}

pub fn has_sat(db: State, contests: ContestsByFamily, family_id: Str, student_id: Str) -> Bool {
  contests.get(family_id) is some(ids) and ids.any(id => db.sittings.has((id, student_id)))
}
