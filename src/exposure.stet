// Which students are exposed to which families.
//
// The screens say that such a student has "seen" the family, and so do four fields of the replies:
// `is_seen`, `has_seen_family`, `families_seen` and a record's `seen`. Renaming one would make the
// server refuse the pages that are open during an upgrade. Anywhere else, `seen` is a `calls.Seen`,
// which is what someone had on their screen when they decided something.
import ./rows { Exposure }
import ./state { State }

// Only a student's first exposure to a family is saved.
pub fn record(edit db: State, family_id: Str, student_id: Str, problem_id: Str) {
  if not db.openings.has((problem_id, student_id)) { panic("only an opening exposes a student") }
  if db.exposures.has((family_id, student_id)) { return }
  db.exposures.insert((family_id, student_id), Exposure { problem_id })
}

pub spec fn openers_are_exposed_to(db: State, problem_id: Str, family_id: Str) -> Bool {
  every key: (Text, Text) {
    (opened_id, student_id) = key
    if opened_id == problem_id and db.openings.row(key) is not none {
      db.exposures.row((family_id, student_id)) is not none
    }
  }
}

// Each exposure is as it was, or is a new one to the family, by opening this problem.
pub spec fn only_adds_openers(
  before: State,
  after: State,
  problem_id: Str,
  family_id: Str,
) -> Bool {
  every key: (Text, Text) {
    (exposed_to, student_id) = key
    after.exposures.row(key) == before.exposures.row(key)
      or (before.exposures.row(key) is none
        and exposed_to == family_id
        and after.exposures.row(key)?.problem_id == problem_id
        and after.openings.row((problem_id, student_id)) is not none)
  }
}

// Each exposure is as it was, or is a new one to the second family, passed on from the first.
spec fn only_passes_on(before: State, after: State, from_id: Str, to_id: Str) -> Bool {
  every key: (Text, Text) {
    (family_id, student_id) = key
    after.exposures.row(key) == before.exposures.row(key)
      or (before.exposures.row(key) is none
        and family_id == to_id
        and before.exposures.row((from_id, student_id)) is not none)
  }
}

// Exposes everyone who has opened this problem's solution to the family.
pub fn follow_problem(edit db: State, problem_id: Str, family_id: Str) {
  claim openers_are_exposed_to(db, problem_id, family_id)
  claim only_adds_openers(old db, db, problem_id, family_id)

  openings = db.openings.all().under(problem_id).keys()
  for done, (_, student_id) in openings {
    invariant only_adds_openers(old db, db, problem_id, family_id)
    invariant every (_, done_id) in openings[..done] {
      db.exposures.row((family_id, done_id)) is not none
    }

    record(edit db, family_id, student_id, problem_id)
  }
}

// Exposes everyone who is exposed to one family to another too.
pub fn follow_family(edit db: State, from_id: Str, to_id: Str) {
  claim every student_id: Text {
    if (old db).exposures.row((from_id, student_id)) is not none {
      db.exposures.row((to_id, student_id)) is not none
    }
  }

  claim only_passes_on(old db, db, from_id, to_id)

  keys = db.exposures.all().under(from_id).keys()
  for done, key in keys {
    invariant only_passes_on(old db, db, from_id, to_id)
    invariant every (_, done_id) in keys[..done] { db.exposures.row((to_id, done_id)) is not none }

    (_, student_id) = key
    earlier = db.exposures.get(key) else panic("no exposure is ever removed")
    record(edit db, to_id, student_id, earlier.problem_id)
  }
}
