// These tests break each rule on purpose. The mutations never do, so nothing else would notice if
// one were weakened.
import server/password_reset
import ./rows { Verdict }

const then = Moment.epoch()

// Two problems in one family have the answer 45. Ann gave up on the first and opened its solution,
// Bo solved it, and Cy has done nothing.
fn sample_state() -> State {
  var db = State {}
  for id in ["hands", "games"] {
    db.families.insert(id, Family { name: id, topic: "Counting" })
  }

  for id in ["party", "league"] {
    put_problem(edit db, id, "hands")
    db.solutions.insert(id, solution("45"))
  }

  finish(edit db, "ann", :gave_up)
  open(edit db, "ann")
  finish(edit db, "bo", :solved("45", 5))
  db
}

fn solution(answer: Str) -> Private<Solution> {
  Private("teachers", Solution { answer, also_accepted: "", working: "Count the pairs." })
}

fn put_problem(edit db: State, id: Str, family_id: Str) {
  db.problems.put(id, Problem { family_id, title: id, statement: "?", points: 5, is_posted: true })
}

fn finish(edit db: State, student: Str, verdict: Verdict) {
  db.outcomes.put(("party", student), Outcome { verdict, at: then })
}

fn expose(edit db: State, student: Str, family_id: Str) {
  db.exposures.put((family_id, student), Exposure { problem_id: "party" })
}

fn open(edit db: State, student: Str) {
  db.openings.put(("party", student), then)
  expose(edit db, student, "hands")
}

fn remove_problem(edit db: State, id: Str) {
  db.problems.remove(id)
  db.solutions.remove(id)
}

table role_of(user_id: Str) -> Role {
  "admin" => :admin
  "tess"  => :teacher
  "walt"  => :waiting
  else    => :student
}

// Returns whether the rules let this user make the edit to the sample.
fn is_allowed(user_id: Str, make_edit: fn(edit State)) -> Bool {
  is_allowed_on(sample_state(), user_id, make_edit)
}

fn is_allowed_on(before: State, user_id: Str, make_edit: fn(edit State)) -> Bool {
  var after = copy before, tx = saved_state.fake_tx(user_id, then, role_of(user_id).rank())
  make_edit(edit after)
  saved_state.run_rules(before, after, edit tx)
  tx.broken_rule is none
}

test "only a teacher can set someone else's name" {
  expect is_allowed(each("ann", "tess"), db => db.names.put("ann", "Ann"))
  expect not is_allowed("bo", db => db.names.put("ann", "Ann"))
}

test "only a teacher can rename anyone" {
  var before = sample_state()
  before.names.put("ann", "Ann")
  (user, may) = each(("tess", true), ("ann", false), ("bo", false))
  expect is_allowed_on(before, user, db => db.names.put("ann", "Anna")) == may
}

// Returns whether the rules let this user give a newcomer the role.
fn may_appoint(user_id: Str, role: Role, is_enrolled: Bool, has_taught: Bool = false) -> Bool {
  before = sample_state()
  var after = copy before, tx = saved_state.fake_tx(user_id, then, role_of(user_id).rank())
  newcomer = password_reset.invite(edit tx, "di@example.com", members.allowed_by_app(), database)
  members.set_role(edit tx, newcomer.id, role.rank(), members.allowed_by_app(), database)
  if has_taught { after.former_teachers.put(newcomer.id, ()) }
  if is_enrolled {
    after.enrollments.put(newcomer.id, Enrollment { is_current: true })
  }

  saved_state.run_rules(before, after, edit tx)
  tx.broken_rule is none
}

test "a teacher can only make someone a student, and an admin gives the other roles" {
  role = each(Role.waiting, :teacher, :admin)
  expect may_appoint("admin", role, is_enrolled: false)
  expect not may_appoint(each("tess", "ann", "walt"), role, is_enrolled: false)
  expect not people_rules.may_give_role(Role.student.rank(), Role.student.rank())
}

test "the list of students follows each change of role" {
  expect may_appoint("tess", :student, is_enrolled: true)
  expect not may_appoint("tess", :student, is_enrolled: false)
  expect not may_appoint("admin", :teacher, is_enrolled: true)
}

test "a former teacher never becomes a student, and is never forgotten" {
  expect not may_appoint("admin", :student, is_enrolled: true, has_taught: true)
  expect may_appoint("admin", :waiting, is_enrolled: false, has_taught: true)

  var before = sample_state()
  before.former_teachers.put("walt", ())
  expect not is_allowed_on(before, "admin", db => db.former_teachers.remove("walt"))
}

test "only a teacher can change what teachers write" {
  (user, may) = each(("tess", true), ("admin", true), ("ann", false), ("walt", false))
  expect is_allowed(user, db => db.enrollments.put("walt", Enrollment { is_current: true })) == may
  contest = Private("teachers", Contest { title: "Final", date: none })
  expect is_allowed(user, db => db.contests.put("final", contest)) == may
  expect is_allowed(user, db => db.families.remove("games")) == may
  expect is_allowed(user, db => put_problem(edit db, "league", "games")) == may
  expect is_allowed(user, db => db.solutions.put("party", solution("0"))) == may
}

test "only a student answers, gives up or opens a solution, and only for themselves" {
  misses = Misses { count: 1, latest: ["9"], last_at: then }
  expect is_allowed("cy", db => db.misses.put(("party", "cy"), misses))
  expect is_allowed("cy", db => finish(edit db, "cy", :gave_up))
  expect is_allowed("bo", db => open(edit db, "bo"))

  other = each("ann", "tess")
  expect not is_allowed(other, db => db.misses.put(("party", "cy"), misses))
  expect not is_allowed(other, db => finish(edit db, "cy", :gave_up))
  expect not is_allowed(other, db => open(edit db, "bo"))
  for user in ["tess", "walt"] {
    expect not is_allowed(user, db => finish(edit db, user, :gave_up))
  }
}

test "only the right answer earns a problem's points" {
  expect is_allowed("cy", db => finish(edit db, "cy", :solved("45", 5)))
  expect not is_allowed("cy", db => finish(edit db, "cy", :solved("44", 5)))
  expect not is_allowed("cy", db => finish(edit db, "cy", :solved("45", 6)))
}

test "a wrong answer stays counted" {
  key: (Text, Text) = ("party", "cy")
  third = Misses { count: 3, latest: ["9"], last_at: then }
  var paused = sample_state()
  paused.misses.put(key, third)
  expect is_allowed_on(paused, "cy", db => db.misses.put(key, Misses { ..third, count: 4 }))
  expect not is_allowed_on(paused, "cy", db => db.misses.remove(key))

  forgiven = each(Misses { ..third, count: 2 }, Misses { ..third, last_at: then - 1h })
  expect not is_allowed_on(paused, "cy", db => db.misses.put(key, forgiven))
}

test "solving or giving up is for good" {
  expect not is_allowed("ann", db => finish(edit db, "ann", :solved("45", 5)))
  expect not is_allowed(each("ann", "admin"), db => db.outcomes.remove(("party", "ann")))
  expect not is_allowed("bo", db => finish(edit db, "bo", :gave_up))
}

test "exposure is never taken back" {
  user = each("ann", "admin")
  expect not is_allowed(user, db => db.exposures.remove(("hands", "ann")))
  expect not is_allowed(user, db => db.openings.remove(("party", "ann")))
}

test "a solution is only opened after solving or giving up" {
  expect not is_allowed("cy", db => open(edit db, "cy"))
}

test "whoever has opened a solution is exposed to its family, wherever it's moved" {
  expect not is_allowed("bo", db => db.openings.put(("party", "bo"), then))
  expect not is_allowed("tess", db => put_problem(edit db, "party", "games"))
  expect is_allowed("tess", db => {
    put_problem(edit db, "party", "games")
    expose(edit db, "ann", "games")
  })
}

test "nobody is exposed without having opened a solution" {
  expect not is_allowed(each("bo", "tess"), db => expose(edit db, "bo", "hands"))
}

test "opening a solution exposes nobody to an unrelated family" {
  expect not is_allowed(each("ann", "bo", "tess", "admin"), db => expose(edit db, "ann", "games"))
  expect not is_allowed("bo", db => {
    open(edit db, "bo")
    expose(edit db, "bo", "games")
  })

  // Ann never opened this problem's solution, so she doesn't follow it.
  expect not is_allowed("tess", db => {
    put_problem(edit db, "league", "games")
    expose(edit db, "ann", "games")
  })
}

// The problem that Ann opened has left its first family, to which she's still exposed.
fn state_after_a_move() -> State {
  var db = sample_state()
  db.families.insert("sport", Family { name: "sport", topic: "Counting" })
  put_problem(edit db, "party", "sport")
  expose(edit db, "ann", "sport")
  db
}

test "a merge passes exposure on, but only to the family that gets the problems" {
  (target_id, may) = each(("games", true), ("sport", false))
  is_merge_allowed = is_allowed_on(state_after_a_move(), "tess", db => {
    put_problem(edit db, "league", target_id)
    db.families.remove("hands")
    expose(edit db, "ann", "games")
  })

  expect is_merge_allowed == may
}

test "exposure isn't passed on from a family that stays, or that the student hasn't seen" {
  expect not is_allowed_on(state_after_a_move(), "tess", db => {
    put_problem(edit db, "league", "games")
    db.families.put("hands", Family { name: "renamed", topic: "Counting" })
    expose(edit db, "ann", "games")
  })

  expect not is_allowed("tess", db => {
    db.families.remove("games")
    db.families.insert("sport", Family { name: "sport", topic: "Counting" })
    expose(edit db, "ann", "sport")
  })
}

test "only a teacher's change exposes someone else" {
  // The other rules would let anyone put back this missing row.
  var damaged = sample_state()
  damaged.exposures.remove(("hands", "ann"))
  (user, may) = each(("ann", true), ("tess", true), ("bo", false), ("walt", false))
  expect is_allowed_on(damaged, user, db => expose(edit db, "ann", "hands")) == may
}

test "a problem has a family and a solution, and stays once anyone has finished it" {
  expect is_allowed("tess", db => remove_problem(edit db, "league"))
  expect not is_allowed("tess", db => remove_problem(edit db, "party"))
  expect not is_allowed("tess", db => put_problem(edit db, "league", "nowhere"))
  expect not is_allowed("tess", db => db.solutions.remove("league"))
  expect not is_allowed("tess", db => db.families.remove("hands"))
}

// ## Contests

const running = Stage.running(then + 1m)
const out_of_time = Stage.running(then)

fn paper_worth(points: rows.Points) -> Private<List<FixedProblem>> {
  Private("teachers", [FixedProblem { problem_id: "league", statement: "?", points }])
}

// Bo and Cy are the entrants of the final.
fn final_at(stage: Stage) -> State {
  var db = sample_state()
  contest = Contest {
    title: "Final",
    date: none,
    entrant_ids: Set.of(["bo", "cy"]),
    paper: ["league"],
  }

  db.contests.put("final", Private("teachers", contest))
  if stage is not :planned { leave_planning(edit db, stage) }
  db
}

fn leave_planning(edit db: State, stage: Stage) {
  db.stages.put("final", stage)
  db.fixed_papers.put("final", paper_worth(5))
}

fn remove_final(edit db: State) {
  db.contests.remove("final")
  db.stages.remove("final")
  db.fixed_papers.remove("final")
}

test "a contest never goes back, and only a teacher or the clock moves it on" {
  stages = [Stage.planned, running, out_of_time, :ended, :published, :held_on_paper]
  (from, to) = (each(0..6), each(0..6))
  by_teacher = [(0, 1), (0, 2), (0, 5), (1, 3), (2, 3), (2, 4), (3, 4)].has((from, to))
  for (user, may) in [("tess", by_teacher), ("ann", (from, to) == (2, 3))] {
    expect is_allowed_on(final_at(stages[from]), user, db => db.stages.put("final", stages[to]))
      == (may or (from == to and to != 0))  // A planned contest has no row to leave as it is.
  }
}

test "a contest's stage only goes when the contest does" {
  expect not is_allowed_on(final_at(:ended), "tess", db => db.stages.remove("final"))
  expect is_allowed_on(final_at(:ended), "tess", db => remove_final(edit db))
}

test "a paper is fixed once, as its contest stops being planned" {
  expect is_allowed_on(final_at(:planned), "tess", db => leave_planning(edit db, running))
  before = final_at(each(Stage.planned, running, :ended, :published, :held_on_paper))
  expect not is_allowed_on(before, "tess", db => db.fixed_papers.put("final", paper_worth(6)))
  expect not is_allowed_on(final_at(running), "tess", db => db.fixed_papers.remove("final"))
}

test "nobody practices during their contest" {
  (stage, may) = each((running, false), (out_of_time, true), (Stage.held_on_paper, true))
  misses = Misses { count: 1, latest: ["9"], last_at: then }
  expect is_allowed_on(final_at(stage), "cy", db => db.misses.put(("party", "cy"), misses)) == may
  expect is_allowed_on(final_at(stage), "cy", db => finish(edit db, "cy", :gave_up)) == may
  expect is_allowed_on(final_at(stage), "bo", db => open(edit db, "bo")) == may
  expect is_allowed_on(final_at(stage), "di", db => finish(edit db, "di", :gave_up))
}

fn sat_by_cy(stage: Stage) -> State {
  var db = final_at(stage)
  db.sittings.put(("final", "cy"), ())
  db.contest_answers.put(("final", "cy", 0), "44")
  db
}

test "a sitting is for good, and so is its contest" {
  expect not is_allowed_on(
    sat_by_cy(running),
    each("cy", "admin"),
    db => db.sittings.remove(("final", "cy")),
  )
  expect not is_allowed_on(sat_by_cy(:ended), "admin", db => remove_final(edit db))
}

test "only an entrant sits a contest, by their own choice and while it runs" {
  stage = each(Stage.planned, running, out_of_time, :ended, :published, :held_on_paper)
  (user, student) = (each("bo", "cy", "di", "tess"), each("cy", "di"))
  expect is_allowed_on(final_at(stage), user, db => db.sittings.put(("final", student), ()))
    == (stage == running and user == "cy" and student == "cy")
}

test "or else as it's recorded as held on paper" {
  (stage, user) = (each(running, Stage.held_on_paper), each("tess", "cy"))
  is_recorded = is_allowed_on(final_at(:planned), user, db => {
    leave_planning(edit db, stage)
    db.sittings.put(("final", "cy"), ())
  })

  expect is_recorded == (stage is :held_on_paper and user == "tess")
}

test "a contest answer is only changed by its sitter, and before the end" {
  (stage, user) = (each(running, out_of_time, Stage.ended, :published), each("bo", "cy", "admin"))
  (before, may) = (sat_by_cy(stage), stage == running and user == "cy")
  expect is_allowed_on(before, user, db => db.contest_answers.put(("final", "cy", 0), "45")) == may
  expect is_allowed_on(before, user, db => db.contest_answers.remove(("final", "cy", 0))) == may
  expect not is_allowed_on(before, user, db => db.contest_answers.put(("final", "bo", 0), "45"))
}

test "marks and places are saved as their contest is published, and never change" {
  (key, placing): ((Text, Text), Placing) =
    (("final", "cy"), Placing { marks: [false], score: 0, place: 1 })
  expect not is_allowed_on(sat_by_cy(:ended), "tess", db => db.placings.put(key, placing))
  expect is_allowed_on(sat_by_cy(:ended), "tess", db => {
    db.placings.put(key, placing)
    db.stages.put("final", :published)
  })

  var published = sat_by_cy(:published)
  published.placings.put(key, placing)
  expect not is_allowed_on(published, "admin", db => db.placings.put(key, Placing {
    ..placing,
    place: 2,
  }))

  expect not is_allowed_on(published, "admin", db => db.placings.put(("final", "bo"), placing))
  expect not is_allowed_on(published, "admin", db => db.placings.remove(key))
}

const party_credit = Credit { contest_id: "final", position: 0, answer: "45", points: 5 }

// Each of these has saved 45 for Party, which is first on the paper, and 44 for League.
fn answered_by_all(stage: Stage) -> State {
  var db = final_at(stage)
  for student in ["ann", "bo", "cy"] {
    db.contest_answers.put(("final", student, 0), "45")
    db.contest_answers.put(("final", student, 1), "44")
  }

  db
}

fn publish_final(edit db: State) {
  db.stages.put("final", :published)
  for student in ["ann", "bo", "cy"] {
    db.placings.put(("final", student), Placing { marks: [true, false], score: 5, place: 1 })
  }
}

fn may_publish_with(before: State, student: Str, credit: Credit) -> Bool {
  is_allowed_on(before, "tess", db => {
    publish_final(edit db)
    db.credits.put(("party", student), credit)
  })
}

test "a contest only counts in practice for a student's own right answers to posted problems" {
  var ended = answered_by_all(:ended)
  expect may_publish_with(ended, "cy", party_credit)
  for student in ["ann", "bo", "di"] { expect not may_publish_with(ended, student, party_credit) }
  for credit in [
    Credit { ..party_credit, position: 1, answer: "44" },
    Credit { ..party_credit, answer: "45.0" },
    Credit { ..party_credit, points: 6 },
  ] {
    expect not may_publish_with(ended, "cy", credit)
  }

  _ = ended.problems.update("party", it => { it.is_posted = false })
  expect not may_publish_with(ended, "cy", party_credit)
}

test "a credit is only given as its contest is published, and never changes" {
  key: (Text, Text) = ("party", "cy")
  var db = answered_by_all(:ended)
  expect not is_allowed_on(db, "tess", it => it.credits.put(key, party_credit))
  publish_final(edit db)
  expect not is_allowed_on(db, "tess", it => it.credits.put(key, party_credit))

  var credited = answered_by_all(:ended)
  credited.credits.put(key, Credit { ..party_credit, contest_id: "heat" })
  expect not may_publish_with(credited, "cy", party_credit)
  expect not is_allowed_on(credited, "admin", it => it.credits.remove(key))
}

test "someone else's change can only pay a credit as it stands, and not during a contest" {
  (stage, may) = each((Stage.ended, true), (running, false))
  var db = final_at(stage)
  db.credits.put(("party", "cy"), Credit { ..party_credit, answer: "54", points: 9 })
  expect is_allowed_on(db, "tess", it => finish(edit it, "cy", :solved("54", 9))) == may
  for verdict in [Verdict.solved("54", 5), :solved("45", 5), :gave_up] {
    expect not is_allowed_on(db, "tess", it => finish(edit it, "cy", verdict))
  }
}
