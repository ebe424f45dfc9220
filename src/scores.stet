// Students' points, and the standings that everyone who has been let in can see.
part proofs/scores

import fields
import server/backend { User }
import ./access
import ./roles { Role }
import ./roster
import ./rows { Outcome }
import ./state { State }

pub data Score { points: Int, solved: Int }

pub spec fn is_earned(points: Int, solved: Int, db: State, student_id: Str) -> Bool {
  points == points_of(db, student_id)
    and solved == outcomes_of(db, student_id).count(row => row.1.verdict is :solved(_, _))
}

spec fn points_of(db: State, student_id: Str) -> Int {
  outcomes_of(db, student_id)
    .sum(row => if row.1.verdict is :solved(_, points) { Int(points) } else { 0 })
}

// This goes through everyone's outcomes, where the code uses an index.
spec fn outcomes_of(db: State, student_id: Str) -> [((Text, Text), Outcome)] {
  db.outcomes.entries().filter((((_, owner_id), _)) => owner_id == student_id)
}

pub fn score_of(db: State, student_id: Str) -> Score {
  claim is_earned(result.points, result.solved, db, student_id)

  own = db.outcomes.all_with_key(it => it.student, student_id).to_list()
  proof index_finds_each_once(own, db, student_id)
  Score {
    points: own.sum(((_, outcome)) => outcome.points()),
    solved: own.count(((_, outcome)) => outcome.verdict is :solved(_, _)),
  }
}

pub data Standing { id: Text, place: Int, name: Text, solved: Int, points: Int, is_me: Bool }

pub Standing is fields.Fields

// Students with no points aren't listed, and those with equal points share a place.
export query standings(user: User, db: State) -> List<Standing> {
  claim succeeds == (user.role >= Role.student.rank())
  claim if succeeds {
    every it in result {
      roster.is_student(db, it.id) and is_earned(it.points, it.solved, db, it.id) and it.points > 0
    }
  }

  claim if succeeds { result.all_distinct(it => it.id) }
  claim if succeeds {
    every id: Text {
      if roster.is_student(db, id) and points_of(db, id) > 0 {
        any it in result { it.id == id }
      }
    }
  }

  access.check_is_let_in(user)
  everyone = roster.by_name(db).map(student => (copy student, score_of(db, student.id)))
  prove everyone.all_distinct(it => it.0.id)
  prove has_each_scorer(everyone, db)

  with_points = everyone.filter(((_, score)) => score.points > 0)
  prove with_points.all_distinct(it => it.0.id)
  prove has_each_scorer(with_points, db)

  scored = with_points.sorted_by(((_, score)) => -score.points)
  prove scored.all_distinct(it => it.0.id)
  prove has_each_scorer(scored, db)

  scored.map(((student, score)) => Standing {
    id: student.id,
    place: 1 + scored.count(((_, other)) => other.points > score.points),
    name: student.name,
    solved: score.solved,
    points: score.points,
    is_me: student.id == user.id,
  })
}
