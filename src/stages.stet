// Starting a contest and ending it, or else recording that it was held on paper.
import calls { Seen }
import server/backend { Now, Staff, Tx }
import ./access
import ./contests { Contents }
import ./rows { Contest, FixedProblem, Minutes }
import ./state { State }

export mutation start(
  teacher: Staff,
  edit db: State,
  now: Now,
  seen: Seen<Contents>,
  minutes: Minutes,
) {
  fix_paper(edit db, teacher, seen)
  db.stages.put(seen.value.id, :running(now + 1m * minutes))
}

export mutation record_on_paper(teacher: Staff, edit db: State, seen: Seen<Contents>) {
  Contents { id, entrant_ids, .. } = seen.value
  fix_paper(edit db, teacher, seen)
  db.stages.put(id, :held_on_paper)

  // Otherwise someone who is ticked but disabled would come back as an entrant who never sat it.
  contest = access.contest(db, teacher, id)
  contests.save(edit db, id, Contest { ..contest, entrant_ids: Set.of(entrant_ids) })
  for student_id in entrant_ids { db.sittings.put((id, student_id), ()) }
}

fn fix_paper(edit db: State, teacher: Staff, seen: Seen<Contents>) {
  id = seen.value.id
  if db.stage(id) is not :planned {
    fail calls.invalid("This contest is no longer being planned.")
  }

  contest = contests.as_seen(db, teacher, seen)
  if seen.value.entrant_ids.is_empty() { fail calls.invalid("Tick at least one entrant first.") }
  if contest.paper.is_empty() { fail calls.invalid("Put a problem on the paper first.") }

  paper = contest.paper.map(problem_id => {
    problem = access.problem(db, teacher, problem_id)
    FixedProblem { problem_id, statement: problem.statement, points: problem.points }
  })

  db.fixed_papers.put(id, access.for_teachers(paper))
}

export query seconds_left(_: Staff, db: State, now: Now, id: Text) -> Int {
  db.stage(id).seconds_left(now)
}

export mutation end(teacher: Staff, edit db: State, now: Now, id: Text) {
  _ = access.contest(db, teacher, id)
  if db.stage(id).as_of(now) is not :running(_) {
    fail calls.invalid("This contest isn't running.")
  }

  db.stages.put(id, :ended)
}

// This runs when a contest's time is up. Nobody's access waits for it, but it tells the teachers'
// screens, and a clock that's set back afterwards can't reopen the contest.
pub fn save_end(edit db: State, edit tx: Tx, id: Str) {
  if db.stage(id).as_of(tx.now) is :ended { db.stages.put(id, :ended) }
}
