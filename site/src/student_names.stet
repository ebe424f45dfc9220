// Teachers see an email address beside each name that two students share.
import ../../src/records { Work }
import ../../src/results { Line }
import ../../src/roster { Enrolled }
import ../../src/scores { Standing }
import ../../src/students { ListedStudent }

// The email addresses of the students who share a name, by id.
pub type Namesakes = Map<Text, Text>

// What follows a student's name, which for most is nothing.
fn address_of(id: Str, namesakes: Namesakes) -> Text {
  if namesakes.get(id) is some(email) { " ({email})" } else { "" }
}

pub fn student_text(id: Str, name: Str, namesakes: Namesakes) -> Text {
  "{name}{address_of(id, namesakes)}"
}

pub fn students_text(students: [Enrolled], namesakes: Namesakes) -> Text {
  students.map(it => student_text(it.id, it.name, namesakes)).join(", ")
}

// The address has to be in the row itself, since a list is searched and sorted by its rows' names.
pub fn with_addresses<T: AboutStudent>(take rows: List<T>, namesakes: Namesakes) -> List<T> {
  for edit row in rows { row.add_to_name(address_of(row.id_of_student(), namesakes)) }
  rows
}

// A row of a list that names students.
pub trait AboutStudent {
  id_of_student(self) -> Str
  add_to_name(edit self, more: Str)
}

pub Enrolled is AboutStudent {
  fn id_of_student(self) -> Str { @id }
  fn add_to_name(edit self, more: Str) { @name.add(more) }
}

pub Line is AboutStudent {
  fn id_of_student(self) -> Str { @student_id }
  fn add_to_name(edit self, more: Str) { @name.add(more) }
}

pub ListedStudent is AboutStudent {
  fn id_of_student(self) -> Str { @id }
  fn add_to_name(edit self, more: Str) { @name.add(more) }
}

pub Standing is AboutStudent {
  fn id_of_student(self) -> Str { @id }
  fn add_to_name(edit self, more: Str) { @name.add(more) }
}

pub Work is AboutStudent {
  fn id_of_student(self) -> Str { @student_id }
  fn add_to_name(edit self, more: Str) { @student.add(more) }
}
