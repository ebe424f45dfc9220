// A contest's paper, which is the problems that have been chosen for it.
import calls
import server/backend { Staff }
import ./access
import ./contests { Summary }
import ./past_papers
import ./problems { FullProblem }
import ./rows { Contest }
import ./state { State }

pub data Chosen { problem: FullProblem, exposed_count: Int, sat_count: Int }
pub data Paper { summary: Summary, chosen: List<Chosen> }

export query one(teacher: Staff, db: State, id: Text) -> Paper {
  contest = access.contest(db, teacher, id)
  entrants = contests.entrants(db, contest)
  fixed_paper = access.fixed_paper(db, teacher, id) else []
  by_family = past_papers.contests_by_family(db, teacher)
  chosen = contest.paper.map(problem_id => {
    var problem = problems.full_problem(db, teacher, problem_id)
    if fixed_paper.first_where(it => it.problem_id == problem_id) is some(fixed) {
      problem.content.statement = fixed.statement
      problem.content.points = fixed.points
    }

    exposed_count = entrants.count(entrant => db.exposures.has((problem.family_id, entrant.id)))
    sat_count =
      entrants.count(entrant => past_papers.has_sat(db, by_family, problem.family_id, entrant.id))
    Chosen { problem, exposed_count, sat_count }
  })

  Paper { summary: contests.summary(db, id, contest), chosen }
}

fn planned_contest(db: State, teacher: Staff, id: Str) -> Contest {
  if db.stage(id) is not :planned {
    fail calls.invalid("This contest is no longer being planned, so its paper is fixed.")
  }

  access.contest(db, teacher, id)
}

export mutation set_chosen(
  teacher: Staff,
  edit db: State,
  id: Text,
  problem_id: Text,
  is_chosen: Bool,
) {
  var contest = planned_contest(db, teacher, id)
  _ = access.problem(db, teacher, problem_id)
  if not is_chosen {
    contest.paper.retain(other => other != problem_id)
  } else if not contest.paper.has(problem_id) {
    contest.paper.push(problem_id)
  }

  contests.save(edit db, id, contest)
}

// Puts a problem just before another, or last if that one isn't on the paper.
export mutation reorder(
  teacher: Staff,
  edit db: State,
  id: Text,
  problem_id: Text,
  before_id: Text?,
) {
  var contest = planned_contest(db, teacher, id)
  from = contest.paper.find(problem_id)
    else fail calls.invalid("That problem has been taken off the paper.")
  _ = contest.paper.remove(from)
  to = contest.paper.find_where(other => other == before_id) else contest.paper.size
  contest.paper.insert(to, problem_id)
  contests.save(edit db, id, contest)
}
