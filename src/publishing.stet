// Publishing a contest, which saves its marks and places and gives its credits. This is a part of
// results.stet, so that its address stays /_calls/results/publish.
part of results

// Publishing is for good, so it's refused if the marks have been worked out afresh since they were
// shown.
export mutation publish(
  teacher: Staff,
  edit db: State,
  now: Now,
  id: Text,
  seen: Seen<List<MarkedProblem>>,
) {
  claim if succeeds { db.stage(id) is :published }
  claim identical(db, State {
    ..old db,
    stages: db.stages,
    placings: db.placings,
    credits: db.credits,
    unpaid_credits: db.unpaid_credits,
    outcomes: db.outcomes,
  })

  // Everyone who sat it is saved with their marks, score and place, by the answers as they are now.
  claim if succeeds {
    access.saved_paper(db, id) is some(fixed) and any results: List<(Text, Placing)> {
      contest_marks.are_the_results(results, old db, id, fixed)
        and every (student_id, placing) in results { db.placings.row((id, student_id)) == placing }
    }
  }

  // A right answer to a posted problem earns what that's now worth, unless they'd finished it.
  claim if succeeds and access.saved_paper(db, id) is some(fixed) {
    every student_id: Text {
      every i in 0..fixed.size {
        if db.sittings.row((id, student_id)) is not none
            and db.placings.row((id, student_id))?.marks.get(i) == true {
          counts_in_practice(old db, db, now, id, (fixed[i].problem_id, student_id))
        }
      }
    }
  }

  _ = access.contest(db, teacher, id)
  if db.stage(id).as_of(now) is not :ended {
    fail calls.invalid("A contest is published once, after it has ended.")
  }

  paper = fixed_paper(db, teacher, id)
  seen.check_unchanged(marked_problems(db, teacher, paper))
  placings = contest_marks.place_sitters(db, teacher, id, paper)
  for done, (student_id, placing) in placings {
    invariant every key: (Text, Text) {
      (contest_id, _) = key
      contest_id == id or db.placings.row(key) == (old db).placings.row(key)
    }

    invariant every (done_id, saved) in placings[..done] { db.placings.row((id, done_id)) == saved }

    db.placings.put((id, student_id), placing)
  }

  db.stages.put(id, :published)
  credits.grant(edit db, id, paper, placings)
  credits.pay(edit db, now)
}

spec fn counts_in_practice(
  before: State,
  after: State,
  now: Moment,
  id: Str,
  work: (Text, Text),
) -> Bool {
  (problem_id, student_id) = work
  is_unfinished = before.outcomes.row(work) is none and before.credits.row(work) is none
  if is_unfinished and before.problems.row(problem_id) is some(problem) and problem.is_posted {
    after.credits.row(work) is some(credit)
      and credit.contest_id == id
      and credit.points == problem.points
      and (after.outcomes.row(work)?.points() == problem.points
        or access.is_competing(after, student_id, now))
  }
}
