import ./exposure
import ./rows { Outcome, Problem }

fn entrant(name: Str) -> Enrolled { Enrolled { id: name, name, class_name: "" } }

fn sample_state() -> State {
  var db = State {}
  for (family, student) in [
    ("a", "ann"), ("a", "bo"), ("b", "bo"), ("b", "bo"), ("d", "outsider"),
  ] {
    db.openings.put(("problem", student), Moment.epoch())
    exposure.record(edit db, family, student, "problem")
  }

  db.problems.put("p", Problem {
    family_id: "c",
    title: "P",
    statement: "?",
    points: 1,
    is_posted: true,
  })

  db.outcomes.put(("p", "cy"), Outcome { verdict: :gave_up, at: Moment.epoch() })
  db
}

test "the freshest family is first, and a tie goes to the one that fewer have unlocked" {
  ranked = rank(sample_state(), ["a", "b", "c", "d", "e"], ["ann", "bo", "cy"].map(entrant))
  expect ranked.map(it => "{it.family_id}{it.fresh}") == ["d3", "e3", "c3", "b2", "a1"]
  expect ranked[2].unlocked == [entrant("cy")] and ranked[3].exposed == [entrant("bo")]
}

test "with no entrants, every family ties" {
  expect rank(sample_state(), ["a", "b"], []).map(it => "{it.family_id}{it.fresh}") == ["a0", "b0"]
}
