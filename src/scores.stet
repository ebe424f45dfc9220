// Students' points, and the standings that everyone who has been let in can see.
import fields
import server/backend { User }
import ./access
import ./roster
import ./state { State }

pub data Score { points: Int, solved: Int }

pub fn score_of(db: State, student_id: Str) -> Score {
  outcomes = db.outcomes.all_with_key(it => it.student, student_id).values()
  Score {
    points: outcomes.sum(outcome => outcome.points()),
    solved: outcomes.count(outcome => outcome.verdict is :solved(_, _)),
  }
}

pub data Standing { id: Text, place: Int, name: Text, solved: Int, points: Int, is_me: Bool }

pub Standing is fields.Fields

// Students with no points aren't listed, and those with equal points share a place.
export query standings(user: User, db: State) -> List<Standing> {
  access.check_is_let_in(user)
  scored = roster.by_name(db)
    .map(student => (copy student, score_of(db, student.id)))
    .filter(((_, score)) => score.points > 0)
    .sorted_by(((_, score)) => -score.points)

  scored.map(((student, score)) => Standing {
    id: student.id,
    place: 1 + scored.count(((_, other)) => other.points > score.points),
    name: student.name,
    solved: score.solved,
    points: score.points,
    is_me: student.id == user.id,
  })
}
