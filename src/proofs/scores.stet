// Lemmas that tie the index of a student's outcomes to the whole table.
part of scores

proof fn index_finds_each_once(found: [((Text, Text), Outcome)], db: State, student_id: Str) {
  require found.all_distinct(row => row.0)
  require every row in found {
    row.0.1 == student_id and identical(db.outcomes.row(row.0), some(row.1))
  }

  require every key: (Text, Text) {
    if key.1 == student_id and db.outcomes.row(key) is not none {
      any row in found { row.0 == key }
    }
  }

  claim is_permutation(found, outcomes_of(db, student_id))

  prove db.outcomes.entries().all_distinct(row => row.0)

  same_rows(found, outcomes_of(db, student_id))
}

proof fn same_rows(a: [((Text, Text), Outcome)], b: [((Text, Text), Outcome)]) {
  require a.all_distinct(row => row.0) and b.all_distinct(row => row.0)
  require every x in a {
    any y in b { identical(x, y) }
  }

  require every y in b {
    any x in a { identical(x, y) }
  }

  claim is_permutation(a, b)

  if a.last() is some(last) and b.find_where(row => row.0 == last.0) is some(at) {
    same_rows(a[..a.size - 1], b.without(at))
  }
}

spec fn has_each_scorer(scored: [(roster.Enrolled, Score)], db: State) -> Bool {
  every id: Text {
    if roster.is_student(db, id) and points_of(db, id) > 0 {
      any it in scored { it.0.id == id }
    }
  }
}
