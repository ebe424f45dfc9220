// The families that teachers group problems into.
import calls { Edit }
import extra/text_order
import server/backend { Staff, Tx }
import ../share/spelling
import ./access
import ./rows { Family, Problem, Title, Topic }
import ./state { State }

pub data Details { name: Title, topic: Topic }
pub data FamilyProblem { key id: Text, title: Text, points: Int, is_posted: Bool }
pub data ListedFamily { key id: Text, details: Details, problems: List<FamilyProblem> }

fn Details.new(family: Family) -> Details { Details { name: family.name, topic: family.topic } }

pub spec fn has_its_problems(listed: ListedFamily, db: State) -> Bool {
  every problem in listed.problems { db.problems.row(problem.id)?.family_id == listed.id }
    and every id: Text {
      if db.problems.row(id)?.family_id == listed.id {
        any it in listed.problems { it.id == id }
      }
    }
}

pub fn describe(db: State, id: Str, family: Family) -> ListedFamily {
  claim result.id == id and result.details.name == family.name and has_its_problems(result, db)

  problems = db.problems.all_with_key(it => it.family, id).map(row => {
    Problem { title, points, is_posted, .. } = row.value()
    FamilyProblem { id: row.key(), title, points, is_posted }
  })

  prove every problem_id: Text {
    if db.problems.row(problem_id)?.family_id == id {
      any it in problems { it.id == problem_id }
    }
  }

  ListedFamily { id, details: Details(family), problems }
}

pub fn all_by_name(db: State, _teacher: Staff) -> List<ListedFamily> {
  claim result.all_distinct(it => it.id)
  claim every it in result {
    db.families.row(it.id)?.name == it.details.name and has_its_problems(it, db)
  }

  claim every id: Text {
    if db.families.row(id) is not none {
      any it in result { it.id == id }
    }
  }

  var listed = db.families.all().to_list().map(((id, family)) => describe(db, id, family))
  prove listed.all_distinct(it => it.id)
  prove every id: Text {
    if db.families.row(id) is not none {
      any it in listed { it.id == id }
    }
  }

  prove every it in listed {
    db.families.row(it.id)?.name == it.details.name and has_its_problems(it, db)
  }

  text_order.sort_by(edit listed, family => family.details.name)
  listed
}

export query list(teacher: Staff, db: State) -> List<ListedFamily> { all_by_name(db, teacher) }

export query one(teacher: Staff, db: State, id: Text) -> ListedFamily {
  describe(db, id, access.family(db, teacher, id))
}

export mutation add(_: Staff, edit db: State, edit tx: Tx, details: Details) -> Text {
  id = tx.new_id()
  save(edit db, id, details)
  id
}

export mutation update(teacher: Staff, edit db: State, id: Text, change: Edit<Details>) -> Details {
  details = change.over(Details(access.family(db, teacher, id)))
  save(edit db, id, details)
  details
}

// Teachers pick a family by its name, so two with one name would be mixed up.
fn save(edit db: State, id: Str, details: Details) {
  wanted = spelling.key(details.name)
  for row in db.families.all() {
    if row.key() != id and spelling.key(row.value().name) == wanted {
      fail calls.invalid("Another family has that name.", field: "name")
    }
  }

  db.families.put(id, Family { name: details.name, topic: details.topic })
}

export mutation delete(_: Staff, edit db: State, id: Text) {
  if db.problems.count_by(it => it.family, id) > 0 {
    fail calls.invalid("This family has problems in it. Move or delete those first.")
  }

  db.families.remove(id)
}
