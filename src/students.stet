// The teachers' list of students, with their names and the classes that they're in.
import calls { Edit }
import fields
import unicode
import server/backend { Staff }
import ../share/spelling
import ./access
import ./roster { Enrolled }
import ./rows { ClassName, UserName }
import ./scores
import ./state { database, State }

pub data ListedStudent {
  id: Text,
  name: Text,
  class_name: Text,
  points: Int,
  solved: Int,
  gave_up: Int,
  families_seen: Int,
}

pub ListedStudent is fields.Fields

export query list(_: Staff, db: State) -> List<ListedStudent> {
  family_ids = db.families.all().keys()
  roster.by_name(db).map(student => {
    score = scores.score_of(db, student.id)
    ListedStudent {
      id: student.id,
      name: student.name,
      class_name: student.class_name,
      points: score.points,
      solved: score.solved,
      gave_up: db.outcomes.count_by(it => it.student, student.id) - score.solved,
      families_seen: family_ids.count(id => db.exposures.has((id, student.id))),
    }
  })
}

// The email addresses that teachers are shown beside names, by student. They have a query of their
// own so that no reply that a student can get, such as the standings, has room for one.
export query namesakes(_: Staff) -> Map<Text, Text> {
  accounts = database.members()
  found = with_shared_names(roster.by_name(database.state())).filter_map(it => accounts.get(it.id))
  Map.of(found, member => (member.id, member.name))
}

fn with_shared_names(students: [Enrolled]) -> List<Enrolled> {
  claim result == students.filter(it => count_named(students, spelling.key(it.name)) > 1)

  var counts = Map<Text, Int>()
  for done, student in students {
    invariant every key: Text {
      (counts.get(key) else 0) == count_named(students[..done], key)
    }

    counts.get_or_insert(spelling.key(student.name), 0) += 1
  }

  students.filter(student => counts[spelling.key(student.name)] > 1)
}

spec fn count_named(students: [Enrolled], key: Str) -> Int {
  students.count(it => spelling.key(it.name) == key)
}

export mutation set_class(
  teacher: Staff,
  edit db: State,
  student_ids: List<Text>,
  class_name: ClassName,
) {
  for id in student_ids {
    var enrollment = access.enrollment(db, teacher, id)
    enrollment.class_name = unicode.trim(class_name)
    db.enrollments.put(id, enrollment)
  }
}

export mutation rename(
  teacher: Staff,
  edit db: State,
  id: Text,
  change: Edit<UserName>,
) -> UserName {
  claim if succeeds { roster.is_student(old db, id) and db.names.row(id) == result }

  // It changes nothing but that one name.
  claim db.names.differs_only_at((old db).names, id)
  claim identical(db, State { ..old db, names: db.names })

  _ = access.enrollment(db, teacher, id)
  name = change.over(db.names.get(id) else panic("every student has a name"))
  db.names.put(id, name)
  name
}
