// Which students have seen which families.
import ./rows { Exposure }
import ./state { State }

// Only a student's first exposure to a family is saved.
pub fn record(edit db: State, family_id: Str, student_id: Str, problem_id: Str) {
  if db.exposures.has((family_id, student_id)) { return }
  db.exposures.insert((family_id, student_id), Exposure { problem_id })
}
