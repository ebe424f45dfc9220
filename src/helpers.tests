// What the scenes share.
import calls
import server/scenarios { TestClient }
import ./families
import ./people { invited }
import ./problems { Content }

pub fn teacher(name: Str = "tess") -> TestClient { invited(name, :teacher).0 }

pub fn add_family(tess: TestClient, name: Str, topic: Str = "Counting") -> Text {
  tess.send(Server.families.add(families.Details { name, topic }))
}

// The answer is always 45.
pub fn content(title: Str, points: Int = 5, is_posted: Bool = true) -> Content {
  Content {
    title,
    statement: "How many pairs do ten people make?",
    points,
    answer: "45",
    also_accepted: "forty-five",
    working: "The trick of {title} is to halve.",
    is_posted,
  }
}

pub fn add_problem(
  tess: TestClient,
  family_id: Str,
  title: Str,
  points: Int = 5,
  is_posted: Bool = true,
) -> Text {
  tess.send(Server.problems.add(family_id, content(title, points, is_posted)))
}

pub fn edit_problem(tess: TestClient, id: Str, make_edit: fn(edit Content)) {
  saved = tess.send(Server.problems.one(id)).content
  var edited = copy saved
  make_edit(edit edited)
  _ = tess.send(Server.problems.update(id, calls.Edit.of(saved, edited)))
}
