// Moving a problem to another family, and merging two families. Exposure goes along with both.
import calls { Seen }
import server/backend { Staff }
import ./access
import ./exposure
import ./families { ListedFamily }
import ./roster { Enrolled }
import ./rows { Problem }
import ./state { State }

// The students whom this move would make count as new to the problem.
export query newly_fresh(teacher: Staff, db: State, id: Text, target_id: Text) -> List<Enrolled> {
  claim succeeds == (db.problems.row(id) is not none)
  claim if succeeds {
    result.all_distinct(it => it.id) and every it in result { roster.is_named(it, db) }
  }

  claim if succeeds and db.problems.row(id) is some(problem) {
    every student_id: Text {
      result.any(it => it.id == student_id)
        == (roster.is_student(db, student_id)
          and db.exposures.row((problem.family_id, student_id)) is not none
          and db.exposures.row((target_id, student_id)) is none
          and db.openings.row((id, student_id)) is none)
    }
  }

  fresh_after(db, id, access.problem(db, teacher, id).family_id, target_id)
}

fn fresh_after(db: State, id: Str, family_id: Str, target_id: Str) -> List<Enrolled> {
  roster.by_name(db).filter(student => {
    db.exposures.has((family_id, student.id))
      and not db.exposures.has((target_id, student.id))
      and not db.openings.has((id, student.id))
  })
}

export mutation move_problem(
  teacher: Staff,
  edit db: State,
  id: Text,
  seen_family_id: Seen<Text>,
  target_id: Text,
  seen_fresh_ids: Seen<List<Text>>,
) {
  claim succeeds
    == ((old db).problems.row(id)?.family_id == seen_family_id.value
      and (old db).families.row(target_id) is not none
      and seen_fresh_ids.value
        == fresh_after(old db, id, seen_family_id.value, target_id).map(it => it.id))
  claim db.problems.differs_only_at((old db).problems, id)
  claim if succeeds {
    is_moved(old db, db, id, target_id) and exposure.openers_are_exposed_to(db, id, target_id)
  }

  claim exposure.only_adds_openers(old db, db, id, target_id)

  // The teacher was warned of just those who were exposed to the problem's family, and now aren't.
  claim if succeeds {
    every student_id: Text {
      seen_fresh_ids.value.has(student_id)
        == (roster.is_student(db, student_id)
          and (old db).exposures.row((seen_family_id.value, student_id)) is not none
          and db.exposures.row((target_id, student_id)) is none)
    }
  }

  seen_family_id.check_unchanged(access.problem(db, teacher, id).family_id)
  _ = access.family(db, teacher, target_id)
  seen_fresh_ids.check_unchanged(
    fresh_after(db, id, seen_family_id.value, target_id).map(student => student.id),
    message: "It wasn't moved. Check who would count as new to this problem, and try again.",
  )
  move(edit db, id, target_id)
}

fn move(edit db: State, problem_id: Str, target_id: Str) {
  var problem = db.problems.get(problem_id) else panic("the caller has just found it")
  problem.family_id = target_id
  db.problems.put(problem_id, problem)
  exposure.follow_problem(edit db, problem_id, target_id)
}

export mutation merge(teacher: Staff, edit db: State, seen: Seen<ListedFamily>, target_id: Text) {
  spec merged_id = seen.value.id

  claim succeeds
    == ((old db).families.row(merged_id) is some(family)
      and seen.value == families.describe(old db, merged_id, family)
      and (old db).families.row(target_id) is not none
      and merged_id != target_id)
  claim if succeeds {
    db.families.row(merged_id) is none and db.families.row(target_id) is not none
  }

  claim if succeeds { moves_each(old db, db, merged_id, target_id) }
  claim only_moves(old db, db, merged_id, target_id)

  // Everyone who was exposed to either family is exposed to the result.
  claim if succeeds {
    every student_id: Text {
      if (old db).exposures.row((merged_id, student_id)) is not none
          or (old db).exposures.row((target_id, student_id)) is not none {
        db.exposures.row((target_id, student_id)) is not none
      }
    }
  }

  // Nobody becomes exposed to any other family, or without being exposed to the merged one.
  claim every key: (Text, Text) {
    (family_id, student_id) = key
    db.exposures.row(key) == (old db).exposures.row(key)
      or (family_id == target_id
        and ((old db).exposures.row((merged_id, student_id)) is not none
          or (db.exposures.row(key) is some(added)
            and has_opened(old db, student_id, added.problem_id, merged_id))))
  }

  id = seen.value.id
  seen.check_unchanged(families.describe(db, id, access.family(db, teacher, id)))
  _ = access.family(db, teacher, target_id)
  if id == target_id {
    fail calls.invalid("Choose a different family to merge it into.")
  }

  // Some were exposed by a problem that has since left, so moving the problems isn't enough.
  exposure.follow_family(edit db, id, target_id)
  move_all(edit db, id, target_id)
  db.families.remove(id)
}

fn move_all(edit db: State, family_id: Str, target_id: Str) {
  claim only_moves(old db, db, family_id, target_id)
  claim only_exposes_openers(old db, db, family_id, target_id)
  claim moves_each(old db, db, family_id, target_id)

  problem_ids = db.problems.all_with_key(it => it.family, family_id).keys()
  for done, problem_id in problem_ids {
    invariant only_moves(old db, db, family_id, target_id)
    invariant only_exposes_openers(old db, db, family_id, target_id)
    invariant every i in 0..done { is_moved(old db, db, problem_ids[i], target_id) }

    move(edit db, problem_id, target_id)
  }

  if db.problems.count_by(it => it.family, family_id) > 0 { panic("they've all been moved") }
}

// Only its family changes, so a hidden problem stays hidden.
spec fn is_moved(before: State, after: State, id: Str, target_id: Str) -> Bool {
  before.problems.row(id) is some(problem)
    and after.problems.row(id) == Problem { ..problem, family_id: target_id }
}

spec fn moves_each(before: State, after: State, family_id: Str, target_id: Str) -> Bool {
  every id: Text {
    if before.problems.row(id)?.family_id == family_id { is_moved(before, after, id, target_id) }
  }
}

// Each problem is as it was, or has moved from the family along with those who opened it.
spec fn only_moves(before: State, after: State, family_id: Str, target_id: Str) -> Bool {
  every id: Text {
    after.problems.row(id) == before.problems.row(id)
      or (before.problems.row(id)?.family_id == family_id
        and is_moved(before, after, id, target_id)
        and exposure.openers_are_exposed_to(after, id, target_id))
  }
}

// Each exposure is as it was, or is a new one to the target, by one of the family's problems.
spec fn only_exposes_openers(before: State, after: State, family_id: Str, target_id: Str) -> Bool {
  every key: (Text, Text) {
    (exposed_to, student_id) = key
    after.exposures.row(key) == before.exposures.row(key)
      or (exposed_to == target_id
        and before.exposures.row(key) is none
        and after.exposures.row(key) is some(added)
        and has_opened(before, student_id, added.problem_id, family_id))
  }
}

spec fn has_opened(db: State, student_id: Str, problem_id: Str, family_id: Str) -> Bool {
  db.openings.row((problem_id, student_id)) is not none
    and db.problems.row(problem_id)?.family_id == family_id
}
