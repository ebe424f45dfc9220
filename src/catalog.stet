// The problems that a student can practice, with how far they've got on each.
import extra/text_order
import server/backend { Now, User }
import ./access { Student }
import ./practice { Progress }
import ./roles { Role }
import ./scores { Score }
import ./state { State }

pub data Entry { key id: Text, title: Text, points: Int, progress: Progress }
pub data PostedFamily { key id: Text, name: Text, topic: Text, is_seen: Bool, entries: List<Entry> }
pub data Catalog { score: Score, families: List<PostedFamily> }

// A family with nothing posted is left out, since it may be meant for a contest.
export query mine(user: User, db: State, now: Now) -> Catalog {
  claim succeeds == (user.role == Role.student.rank() and not access.is_competing(db, user.id, now))
  claim if succeeds {
    scores.is_earned(result.score.points, result.score.solved, db, user.id)
  }

  claim if succeeds {
    every family in result.families { shows_only_posted(family, db) }
  }

  student = access.student(user, db, now)
  var families = db.families.all().to_list().map(((id, family)) => PostedFamily {
    id,
    name: family.name,
    topic: family.topic,
    is_seen: db.exposures.has((id, student.id)),
    entries: entries(db, student, id),
  })

  families.retain(family => not family.entries.is_empty())
  prove every family in families { shows_only_posted(family, db) }
  text_order.sort_by(edit families, family => family.name)
  Catalog { score: scores.score_of(db, student.id), families }
}

fn entries(db: State, student: Student, family_id: Str) -> List<Entry> {
  claim are_posted(result, db, family_id)

  access.posted_problems(db, student, family_id).map(((id, problem)) => Entry {
    id,
    title: problem.title,
    points: problem.points,
    progress: practice.progress(db, id, student.id),
  })
}

spec fn shows_only_posted(family: PostedFamily, db: State) -> Bool {
  not family.entries.is_empty() and are_posted(family.entries, db, family.id)
}

spec fn are_posted(listed: [Entry], db: State, family_id: Str) -> Bool {
  every entry in listed {
    db.problems.row(entry.id) is some(problem)
      and problem.is_posted
      and problem.family_id == family_id
  }
}
