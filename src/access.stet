// Who may see and do what. Queries and mutations ask these functions, and don't test the user
// themselves. An export that takes `Staff` is only for teachers, who may see everything.
import calls
import server/backend { Staff, User }
import server/private_rows { Private }
import ./marking
import ./roles { Role }
import ./rows { Family, Problem, Solution }
import ./state { State }

// ## Teachers

pub fn for_teachers<T>(take row: T) -> Private<T> { Private("teachers", row) }

pub fn as_teacher<T>(user: User, stored: Private<T>) -> read T? {
  from stored

  claim if result is not none { user.role >= Role.teacher.rank() }

  if user.role < Role.teacher.rank() { return none }
  stored.read(private_rows.read_as(stored.owner))
}

pub fn family(db: State, _teacher: Staff, id: Str) -> Family {
  db.families.get(id)
    else fail calls.not_found("That family has been deleted, or merged into another.")
}

pub fn problem(db: State, _teacher: Staff, id: Str) -> Problem {
  db.problems.get(id) else fail calls.not_found("That problem has been deleted.")
}

pub fn solution(db: State, teacher: Staff, id: Str) -> Solution {
  stored = db.solutions.get(id) else fail calls.not_found("That problem has been deleted.")
  as_teacher(User.of_staff(teacher), stored) else fail calls.forbidden("That's only for teachers.")
}

// ## Students

// This looks inside a solution for anyone, but says only yes or no.
pub fn is_right_answer(db: State, problem_id: Str, typed: Str) -> Bool {
  stored = db.solutions.get(problem_id) else return false
  solution = stored.read(private_rows.read_as(stored.owner)) else return false
  marking.accepts(solution, typed)
}
