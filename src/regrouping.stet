// Moving a problem to another family, and merging two families. Exposure goes along with both.
import calls { Seen }
import server/backend { Staff }
import ./access
import ./exposure
import ./families { ListedFamily }
import ./state { State }

export mutation move_problem(
  teacher: Staff,
  edit db: State,
  id: Text,
  seen_family_id: Seen<Text>,
  target_id: Text,
) {
  seen_family_id.check_unchanged(access.problem(db, teacher, id).family_id)
  _ = access.family(db, teacher, target_id)
  move(edit db, id, target_id)
}

fn move(edit db: State, problem_id: Str, target_id: Str) {
  var problem = db.problems.get(problem_id) else panic("the caller has just found it")
  problem.family_id = target_id
  db.problems.put(problem_id, problem)
  exposure.follow_problem(edit db, problem_id, target_id)
}

export mutation merge(teacher: Staff, edit db: State, seen: Seen<ListedFamily>, target_id: Text) {
  id = seen.value.id
  seen.check_unchanged(families.describe(db, id, access.family(db, teacher, id)))
  _ = access.family(db, teacher, target_id)
  if id == target_id {
    fail calls.invalid("Choose a different family to merge it into.")
  }

  // Some were exposed by a problem that has since left, so moving the problems isn't enough.
  exposure.follow_family(edit db, id, target_id)
  move_all(edit db, id, target_id)
  db.families.remove(id)
}

fn move_all(edit db: State, family_id: Str, target_id: Str) {
  claim only_moves(old db, db, family_id, target_id)
  claim only_exposes_openers(old db, db, family_id, target_id)
  claim every id: Text {
    if (old db).problems.row(id)?.family_id == family_id {
      db.problems.row(id)?.family_id == target_id
    }
  }

  problem_ids = db.problems.all_with_key(it => it.family, family_id).keys()
  for done, problem_id in problem_ids {
    invariant only_moves(old db, db, family_id, target_id)
    invariant only_exposes_openers(old db, db, family_id, target_id)
    invariant every i in 0..done { db.problems.row(problem_ids[i])?.family_id == target_id }

    move(edit db, problem_id, target_id)
  }

  if db.problems.count_by(it => it.family, family_id) > 0 { panic("they've all been moved") }
}

// Each problem is as it was, or has moved from the family along with those who opened it.
spec fn only_moves(before: State, after: State, family_id: Str, target_id: Str) -> Bool {
  every id: Text {
    after.problems.row(id) == before.problems.row(id)
      or (before.problems.row(id)?.family_id == family_id
        and after.problems.row(id)?.family_id == target_id
        and exposure.openers_have_seen(after, id, target_id))
  }
}

// Each exposure is as it was, or is a new one to the target, by one of the family's problems.
spec fn only_exposes_openers(before: State, after: State, family_id: Str, target_id: Str) -> Bool {
  every key: (Text, Text) {
    after.exposures.row(key) == before.exposures.row(key)
      or (key.0 == target_id
        and before.exposures.row(key) is none
        and after.exposures.row(key) is some(added)
        and before.problems.row(added.problem_id)?.family_id == family_id
        and before.openings.row((added.problem_id, key.1)) is not none)
  }
}
