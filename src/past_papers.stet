// Which students have met a family on a contest's paper. That isn't exposure, and it isn't saved by
// family, so it goes wherever the problem goes.
import server/backend { Staff }
import ./access
import ./roles { Role }
import ./rows { FixedProblem }
import ./state { State }

// The ids of the contests whose fixed papers have a problem that's now in a family, by family.
pub type ContestsByFamily = Map<Text, List<Text>>

pub fn contests_by_family(db: State, teacher: Staff) -> ContestsByFamily {
  claim if teacher.role >= Role.teacher.rank() { succeeds }
  claim if succeeds { is_up_to_date(result, db) }

  var found: ContestsByFamily = Map()
  contest_ids = db.fixed_papers.all().keys()
  for done, contest_id in contest_ids {
    invariant every key: (Text, Text) {
      (family_id, id) = key
      lists(found, family_id, id)
        == (contest_ids[..done].has(id) and is_on_paper(db, family_id, id))
    }

    add_paper(edit found, db, contest_id, access.fixed_paper(db, teacher, contest_id) else [])
  }

  found
}

fn add_paper(edit found: ContestsByFamily, db: State, contest_id: Str, paper: [FixedProblem]) {
  claim every key: (Text, Text) {
    (family_id, id) = key
    lists(found, family_id, id)
      == (lists(old found, family_id, id)
        or (id == contest_id and has_family(paper, db, family_id)))
  }

  for done, fixed in paper {
    invariant every key: (Text, Text) {
      (family_id, id) = key
      lists(found, family_id, id)
        == (lists(old found, family_id, id)
          or (id == contest_id and has_family(paper[..done], db, family_id)))
    }

    problem = db.problems.get(fixed.problem_id) else panic("a problem on a paper isn't deleted")
    found.get_or_insert(problem.family_id, []).push(contest_id)
  }
}

pub fn has_sat(db: State, contests: ContestsByFamily, family_id: Str, student_id: Str) -> Bool {
  claim if is_up_to_date(contests, db) { result == has_met(db, family_id, student_id) }

  contests.get(family_id) is some(ids) and ids.any(id => db.sittings.has((id, student_id)))
}

// The student has sat a contest whose paper has a problem that's now in the family.
pub spec fn has_met(db: State, family_id: Str, student_id: Str) -> Bool {
  any id: Text {
    db.sittings.row((id, student_id)) is not none and is_on_paper(db, family_id, id)
  }
}

pub spec fn is_up_to_date(contests: ContestsByFamily, db: State) -> Bool {
  every key: (Text, Text) {
    (family_id, contest_id) = key
    lists(contests, family_id, contest_id) == is_on_paper(db, family_id, contest_id)
  }
}

spec fn lists(contests: ContestsByFamily, family_id: Str, contest_id: Str) -> Bool {
  contests.get(family_id) is some(ids) and ids.has(contest_id)
}

spec fn is_on_paper(db: State, family_id: Str, contest_id: Str) -> Bool {
  access.saved_paper(db, contest_id) is some(paper) and has_family(paper, db, family_id)
}

spec fn has_family(paper: [FixedProblem], db: State, family_id: Str) -> Bool {
  any fixed in paper { db.problems.row(fixed.problem_id)?.family_id == family_id }
}
