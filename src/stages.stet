// Starting a contest and ending it, or else recording that it was held on paper.
import calls { Seen }
import server/backend { Now, Staff, Tx }
import ./access
import ./contests { Contents }
import ./credits
import ./roster
import ./rows { Contest, FixedProblem, Minutes }
import ./state { State }

export mutation start(
  teacher: Staff,
  edit db: State,
  now: Now,
  seen: Seen<Contents>,
  minutes: Minutes,
) {
  spec id = seen.value.id

  claim if succeeds { was_ready(old db, id) and has_fixed_its_paper(db, id) }
  claim if succeeds {
    db.stage(id) is :running(ends_at) and (ends_at - now).ms() == minutes * 60_000
  }

  claim identical(db, State { ..old db, stages: db.stages, fixed_papers: db.fixed_papers })

  fix_paper(edit db, teacher, seen)
  db.stages.put(seen.value.id, :running(now + 1m * minutes))
}

export mutation record_on_paper(teacher: Staff, edit db: State, seen: Seen<Contents>) {
  spec held_id = seen.value.id

  claim if succeeds {
    was_ready(old db, held_id) and has_fixed_its_paper(db, held_id)
  }

  // Just its entrants have then sat it.
  claim if succeeds and access.saved_contest(old db, held_id) is some(planned) {
    every key: (Text, Text) {
      (contest_id, sitter_id) = key
      (db.sittings.row(key) is not none)
        == ((old db).sittings.row(key) is not none
          or (contest_id == held_id
            and planned.entrant_ids.has(sitter_id)
            and roster.is_student(db, sitter_id)))
    }
  }

  Contents { id, entrant_ids, .. } = seen.value
  fix_paper(edit db, teacher, seen)
  db.stages.put(id, :held_on_paper)

  // Otherwise someone who is ticked but disabled would come back as an entrant who never sat it.
  contest = access.contest(db, teacher, id)
  contests.save(edit db, id, Contest { ..contest, entrant_ids: Set.of(entrant_ids) })
  for done, student_id in entrant_ids {
    invariant every key: (Text, Text) {
      (contest_id, sitter_id) = key
      db.sittings.row(key)
        == if contest_id == id and entrant_ids[..done].has(sitter_id) {
          some(())
        } else {
          (old db).sittings.row(key)
        }
    }

    db.sittings.put((id, student_id), ())
  }
}

// It was planned, and had a problem and an entrant.
spec fn was_ready(db: State, id: Str) -> Bool {
  db.stage(id) is :planned
    and access.saved_contest(db, id) is some(contest)
    and not contest.paper.is_empty()
    and any student_id: Text {
      contest.entrant_ids.has(student_id) and roster.is_student(db, student_id)
    }
}

// The fixed paper has the chosen problems in their order, as they're written now.
spec fn has_fixed_its_paper(db: State, id: Str) -> Bool {
  access.saved_contest(db, id) is some(contest)
    and access.saved_paper(db, id) is some(paper)
    and paper.size == contest.paper.size
    and every i in 0..paper.size {
      db.problems.row(contest.paper[i]) is some(problem)
        and paper[i].problem_id == contest.paper[i]
        and paper[i].statement == problem.statement
        and paper[i].points == problem.points
    }
}

fn fix_paper(edit db: State, teacher: Staff, seen: Seen<Contents>) {
  id = seen.value.id
  if db.stage(id) is not :planned {
    fail calls.invalid("This contest is no longer being planned.")
  }

  contest = contests.unchanged_contest(db, teacher, seen)
  if seen.value.entrant_ids.is_empty() { fail calls.invalid("Tick at least one entrant first.") }
  if contest.paper.is_empty() { fail calls.invalid("Put a problem on the paper first.") }

  paper = contest.paper.map(problem_id => {
    problem = access.problem(db, teacher, problem_id)
    FixedProblem { problem_id, statement: problem.statement, points: problem.points }
  })

  db.fixed_papers.put(id, access.for_teachers(paper))
}

export query seconds_left(_: Staff, db: State, now: Now, id: Text) -> Int {
  db.stage(id).seconds_left(now)
}

export mutation end(teacher: Staff, edit db: State, now: Now, id: Text) {
  claim if succeeds {
    access.is_running(old db, id, now) and db.stage(id) is :ended
  }

  _ = access.contest(db, teacher, id)
  if db.stage(id).as_of(now) is not :running(_) {
    fail calls.invalid("This contest isn't running.")
  }

  db.stages.put(id, :ended)
  credits.pay(edit db, now)
}

// This runs when a contest's time is up. Nobody's access waits for it, but it tells the teachers'
// screens, pays the credits that were waiting, and stops a clock that's set back from reopening it.
pub fn save_end(edit db: State, edit tx: Tx, id: Str) {
  if db.stage(id).as_of(tx.now) is :ended { db.stages.put(id, :ended) }
  credits.pay(edit db, tx.now)
}
