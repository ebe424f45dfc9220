import ./exposure
import ./rows { Outcome, Problem }

fn entrant(name: Str) -> Enrolled { Enrolled { id: name, name, class_name: "" } }

fn sample_state() -> State {
  var db = State {}
  for (family, student) in [
    ("a", "ann"), ("a", "bo"), ("b", "bo"), ("b", "bo"), ("d", "outsider"),
  ] {
    db.openings.put(("problem", student), Moment.epoch())
    exposure.record(edit db, family, student, "problem")
  }

  db.problems.put("p", Problem {
    family_id: "c",
    title: "P",
    statement: "?",
    points: 1,
    is_posted: true,
  })

  db.outcomes.put(("p", "cy"), Outcome { verdict: :gave_up, at: Moment.epoch() })
  db
}

test "the freshest family is first, and a tie goes to the one that fewer have unlocked" {
  ranked = rank(sample_state(), ["a", "b", "c", "d", "e"], ["ann", "bo", "cy"].map(entrant), Map())
  expect ranked.map(it => "{it.family_id}{it.fresh}") == ["d3", "e3", "c3", "b2", "a1"]
  expect ranked[2].unlocked == [entrant("cy")] and ranked[3].exposed == [entrant("bo")]
}

test "of equally fresh families, the one that fewer fresh entrants have sat is first" {
  var db = sample_state(), contests: ContestsByFamily = Map()
  for key in [("fall", "bo"), ("winter", "bo"), ("winter", "outsider")] { db.sittings.put(key, ()) }
  for family_id in ["b", "d"] { contests[family_id] = ["fall", "winter"] }
  ranked = rank(db, ["a", "b", "c", "d", "e"], ["ann", "bo", "cy"].map(entrant), contests)
  expect ranked.map(it => "{it.family_id}{it.fresh}") == ["e3", "c3", "d3", "b2", "a1"]
  expect ranked[2].sat == [entrant("bo")] and ranked[3].sat.is_empty()
}

test "with no entrants, every family ties" {
  expect rank(sample_state(), ["a", "b"], [], Map()).map(it => "{it.family_id}{it.fresh}")
    == ["a0", "b0"]
}
