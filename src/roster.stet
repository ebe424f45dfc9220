// Who the students are today. Roles are kept with the accounts, which a query on the State can't
// read, so people.stet calls `follow_account` whenever it changes one.
import extra/text_order
import server/backend { Tx }
import ./account
import ./roles { Role }
import ./rows { Enrollment }
import ./state { State }

pub data Enrolled { key id: Text, name: Text, class_name: Text }

pub fn follow_account(edit db: State, tx: Tx, id: Str) {
  is_current = tx.members.get(id) is some(member)
    and member.role == Role.student.rank()
    and not member.disabled
  db.enrollments.put(id, Enrollment {
    is_current,
    class_name: db.enrollments.get(id)?.class_name else "",
  })
}

pub spec fn is_student(db: State, id: Str) -> Bool { db.enrollments.row(id)?.is_current == true }

pub spec fn is_named(student: Enrolled, db: State) -> Bool {
  student.name == (db.names.row(student.id) else "")
}

pub fn by_name(db: State) -> List<Enrolled> {
  claim result.all_distinct(it => it.id)
  claim every it in result { is_student(db, it.id) and is_named(it, db) }

  claim every id: Text {
    if is_student(db, id) {
      any it in result { it.id == id }
    }
  }

  var students = db.enrollments.all()
    .to_list()
    .filter(((_, enrollment)) => enrollment.is_current)
    .map(((id, enrollment)) => Enrolled {
      id,
      name: account.name_of(db, id),
      class_name: enrollment.class_name,
    })

  prove students.all_distinct(it => it.id)
  prove every id: Text {
    if is_student(db, id) {
      any it in students { it.id == id }
    }
  }

  spec unsorted = students
  text_order.sort_by(edit students, student => student.name)
  prove is_permutation(students, unsorted)
  students
}
