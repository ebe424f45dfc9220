// Who may see and do what. Queries and mutations ask these functions, and don't test the user
// themselves. An export that takes `Staff` is only for teachers, who may see everything.
import server/backend { Staff }
import server/private_rows
import ./marking
import ./rows { Family }
import ./state { State }

pub fn families(db: State, _teacher: Staff) -> List<(Text, Family)> { db.families.all().to_list() }

// This looks inside a solution for anyone, but says only yes or no.
pub fn is_right_answer(db: State, problem_id: Str, typed: Str) -> Bool {
  stored = db.solutions.get(problem_id) else return false
  solution = stored.read(private_rows.read_as(stored.owner)) else return false
  marking.accepts(solution, typed)
}
