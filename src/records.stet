// What students have done, as teachers see it: by problem, by student and by family.
import fields
import server/backend { Staff }
import ./access
import ./account
import ./guessing
import ./practice
import ./roster
import ./scores { Score }
import ./state { State }

// One student's work on one problem.
pub data Work {
  student_id: Text,
  student: Text,
  problem_id: Text,
  problem: Text,
  result: Text,
  miss_count: Int,
  latest_misses: Text,
  tries_before_change: Text,
  opened_at: Moment?,
}

// One student's exposure to one family, with the opening that caused it.
pub data ListedExposure {
  student_id: Text,
  student: Text,
  family_id: Text,
  family: Text,
  problem: Text,
  opened_at: Moment,
}

pub data StudentRecord {
  name: Text,
  class_name: Text,
  score: Score,
  work: List<Work>,
  seen: List<ListedExposure>,
}

pub Work is fields.Fields

export query of_problem(_: Staff, db: State, id: Text) -> List<Work> {
  roster.by_name(db).filter_map(student => work(db, id, student.id))
}

export query of_family(_: Staff, db: State, id: Text) -> List<ListedExposure> {
  roster.by_name(db).filter_map(student => listed_exposure(db, id, student.id))
}

export query of_student(teacher: Staff, db: State, id: Text) -> StudentRecord {
  StudentRecord {
    name: account.name_of(db, id),
    class_name: access.enrollment(db, teacher, id).class_name,
    score: scores.score_of(db, id),
    work: db.problems.all().keys().filter_map(problem_id => work(db, problem_id, id)),
    seen: db.families.all().keys().filter_map(family_id => listed_exposure(db, family_id, id)),
  }
}

fn work(db: State, problem_id: Str, student_id: Str) -> Work? {
  result = match practice.progress(db, problem_id, student_id) {
    :untried => return none
    :trying => "Still trying"
    :solved(_) => "Solved"
    :gave_up => "Gave up"
  }

  problem = try db.problems.get(problem_id)
  misses =
    db.misses.get((problem_id, student_id)).map(it => guessing.as_of(it, problem.answer_version))
  Work {
    student_id,
    student: account.name_of(db, student_id),
    problem_id,
    problem: problem.title,
    result,
    miss_count: misses?.count else 0,
    latest_misses: misses?.latest.join(" · ") else "",
    tries_before_change: misses?.before_change.join(" · ") else "",
    opened_at: db.openings.get((problem_id, student_id)),
  }
}

fn listed_exposure(db: State, family_id: Str, student_id: Str) -> ListedExposure? {
  problem_id = try db.exposures.get((family_id, student_id))?.problem_id
  ListedExposure {
    student_id,
    student: account.name_of(db, student_id),
    family_id,
    family: try db.families.get(family_id)?.name,
    problem: try db.problems.get(problem_id)?.title,
    opened_at: try db.openings.get((problem_id, student_id)),
  }
}
