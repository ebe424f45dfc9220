// Who may see and do what. Queries and mutations ask these functions, and don't test the user
// themselves. An export that takes `Staff` is only for teachers, who may see everything.
import calls
import server/backend { Staff, User }
import server/private_rows { Private }
import ../share/refusals { practice_closed }
import ./marking
import ./roles { Role }
import ./rows { Contest, Enrollment, Family, FixedProblem, Placing, Problem, Solution }
import ./state { State }

// ## Teachers

pub fn for_teachers<T>(take row: T) -> Private<T> { Private("teachers", row) }

pub fn as_teacher<T>(user: User, stored: Private<T>) -> read T? {
  from stored

  claim if result is not none { user.role >= Role.teacher.rank() }

  if user.role < Role.teacher.rank() { return none }
  stored.read(private_rows.read_as(stored.owner))
}

pub fn family(db: State, _teacher: Staff, id: Str) -> Family {
  db.families.get(id)
    else fail calls.not_found("That family has been deleted, or merged into another.")
}

pub fn problem(db: State, _teacher: Staff, id: Str) -> Problem {
  db.problems.get(id) else fail calls.not_found("That problem has been deleted.")
}

pub fn solution(db: State, teacher: Staff, id: Str) -> Solution {
  stored = db.solutions.get(id) else fail calls.not_found("That problem has been deleted.")
  as_teacher(User.of_staff(teacher), stored) else fail calls.forbidden("That's only for teachers.")
}

// What the teachers have saved. Only a claim can call this.
pub spec fn saved_contest(db: State, id: Str) -> Contest? {
  stored = try db.contests.row(id)
  stored.read(private_rows.read_as(stored.owner))
}

// The paper as it was fixed. Only a claim can call this.
pub spec fn saved_paper(db: State, id: Str) -> List<FixedProblem>? {
  paper_in(db.fixed_papers.row(id))
}

pub spec fn paper_in(row: Private<List<FixedProblem>>?) -> List<FixedProblem>? {
  stored = try row
  stored.read(private_rows.read_as(stored.owner))
}

pub fn contest(db: State, teacher: Staff, id: Str) -> Contest {
  stored = db.contests.get(id) else fail calls.not_found("That contest has been deleted.")
  as_teacher(User.of_staff(teacher), stored) else fail calls.forbidden("That's only for teachers.")
}

// Returns none while the contest is planned.
pub fn fixed_paper(db: State, teacher: Staff, id: Str) -> List<FixedProblem>? {
  stored = try db.fixed_papers.get(id)
  paper = as_teacher(User.of_staff(teacher), stored)
    else fail calls.forbidden("That's only for teachers.")
  some(paper)
}

pub fn enrollment(db: State, _teacher: Staff, id: Str) -> Enrollment {
  if db.enrollments.get(id) is some(found) and found.is_current { return found }
  fail calls.not_found("That person isn't a student any more.")
}

// ## Students

// A student who may practice now. Only this module can make one, so an export can't skip the check,
// or act as someone else.
pub check Student { pub readonly id: Text }

pub fn student(user: User, db: State, now: Moment) -> Student {
  claim succeeds == (user.role == Role.student.rank() and not is_competing(db, user.id, now))
  claim if succeeds { result.id == user.id }

  check_is_let_in(user)
  if user.role != Role.student.rank() { fail calls.forbidden("Practice is only for students.") }
  if is_competing(db, user.id, now) {
    fail calls.forbidden("Practice is closed while a contest that you're entered in is running.")
      .with_code(practice_closed)
  }

  Student { id: user.id }
}

pub fn check_is_let_in(user: User) {
  if user.role < Role.student.rank() { fail calls.forbidden("A teacher has to let you in first.") }
}

// A student can't tell a hidden problem from one that doesn't exist.
pub fn posted_problem(db: State, _student: Student, id: Str) -> Problem {
  if db.problems.get(id) is some(found) and found.is_posted { return found }
  fail calls.not_found("That problem isn't posted for practice.")
}

pub fn posted_problems(db: State, _student: Student, family_id: Str) -> List<(Text, Problem)> {
  db.problems.all_with_key(it => it.family, family_id).to_list().filter(entry => entry.1.is_posted)
}

// The problem is posted, the student has solved it or given up, and their opening is saved.
pub spec fn may_read_solution(db: State, problem_id: Str, student_id: Str) -> Bool {
  db.problems.row(problem_id)?.is_posted == true
    and db.outcomes.row((problem_id, student_id)) is not none
    and db.openings.row((problem_id, student_id)) is not none
}

// What the teachers have saved. Only a claim can call this.
pub spec fn saved_solution(db: State, problem_id: Str) -> Solution? {
  stored = try db.solutions.row(problem_id)
  stored.read(private_rows.read_as(stored.owner))
}

// The answer and the other accepted answers. Only a claim can call this.
pub spec fn answers_in(row: Private<Solution>?) -> (Str, Str)? {
  stored = try row
  solution = try stored.read(private_rows.read_as(stored.owner))
  (solution.answer, solution.also_accepted)
}

// This is a student's only way to a solution, or to its answer.
pub fn opened_solution(db: State, reader: Student, problem_id: Str) -> Solution? {
  claim result
    == if may_read_solution(db, problem_id, reader.id) {
      saved_solution(db, problem_id)
    } else {
      none
    }

  claim (result is not none)
    == (may_read_solution(db, problem_id, reader.id) and db.solutions.row(problem_id) is not none)

  key = (problem_id, reader.id)
  is_posted = db.problems.get(problem_id)?.is_posted == true
  if not (is_posted and db.outcomes.has(key) and db.openings.has(key)) { return none }
  stored = try db.solutions.get(problem_id)
  stored.read(private_rows.read_as(stored.owner))
}

// This looks inside a solution for anyone, but says only yes or no.
pub fn is_right_answer(db: State, problem_id: Str, typed: Str) -> Bool {
  claim result == (saved_solution(db, problem_id) is some(saved) and marking.accepts(saved, typed))

  stored = db.solutions.get(problem_id) else return false
  solution = stored.read(private_rows.read_as(stored.owner)) else return false
  marking.accepts(solution, typed)
}

// ## Entrants

// The student is ticked for the contest, and it has been started on the site.
pub spec fn is_entrant(db: State, student_id: Str, contest_id: Str) -> Bool {
  db.stages.row(contest_id) is some(:running(_) | :ended | :published)
    and saved_contest(db, contest_id) is some(contest)
    and contest.entrant_ids.has(student_id)
}

// This is all that a student can get out of a contest's row.
pub fn title_for_entrant(db: State, student_id: Str, contest_id: Str) -> Text? {
  claim (result is not none) == is_entrant(db, student_id, contest_id)

  if db.stage(contest_id) is :planned | :held_on_paper { return none }
  try db.contests.read(contest_id, stored => {
    contest = try stored.read(private_rows.read_as(stored.owner))
    if contest.entrant_ids.has(student_id) { some(Text(contest.title)) } else { none }
  })
}

pub spec fn is_running(db: State, contest_id: Str, now: Moment) -> Bool {
  db.stages.row(contest_id) is some(:running(ends_at)) and now < ends_at
}

pub fn is_competing(db: State, student_id: Str, now: Moment) -> Bool {
  claim result == any id: Text { is_running(db, id, now) and is_entrant(db, student_id, id) }

  // The index has only the contests that are saved as running.
  db.stages.all_by(it => it.ends.index).to_list().any(((id, stage)) => {
    stage.as_of(now) is :running(_) and title_for_entrant(db, student_id, id) is not none
  })
}

// A student who is an entrant of this contest, which has been started on the site.
pub check Entrant { pub readonly id: Text, pub readonly contest_id: Text, pub readonly title: Text }

// A student can't tell any other contest from one that doesn't exist.
pub fn entrant(user: User, db: State, contest_id: Str) -> Entrant {
  check_is_student(user)
  title =
    title_for_entrant(db, user.id, contest_id) else fail calls.not_found("There's no such contest.")
  Entrant { id: user.id, contest_id, title }
}

pub fn check_is_student(user: User) {
  check_is_let_in(user)
  if user.role != Role.student.rank() { fail calls.forbidden("Only students sit contests.") }
}

// This is a student's only way to a paper. An earlier one could help with a contest that's running.
pub fn sat_paper(db: State, reader: Entrant, now: Moment) -> List<FixedProblem>? {
  if not db.sittings.has((reader.contest_id, reader.id)) { return none }
  is_over = db.stage(reader.contest_id).as_of(now) is not :running(_)
  if is_over and is_competing(db, reader.id, now) { return none }
  stored = try db.fixed_papers.get(reader.contest_id)
  stored.read(private_rows.read_as(stored.owner))
}

// This is a student's only way to a contest's marks. A running contest may have the same problems.
pub fn own_placing(db: State, reader: Entrant, now: Moment) -> Placing? {
  if db.stage(reader.contest_id) is not :published or is_competing(db, reader.id, now) {
    return none
  }

  db.placings.get((reader.contest_id, reader.id))
}
