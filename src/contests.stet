// The contests that teachers plan. stages.stet takes one on from there.
import calls { Edit, Seen }
import time
import server/backend { Now, Staff, Tx }
import ./access
import ./credits
import ./roster { Enrolled }
import ./rows { Contest, Stage, Title }
import ./state { State }

pub data Heading { title: Title, date: time.Date? }

pub data Summary {
  key id: Text,
  heading: Heading,
  stage: Stage,
  entrant_count: Int,
  problem_count: Int,
}

// An entrant who is no longer a student is left out.
pub fn entrants(db: State, contest: Contest) -> List<Enrolled> {
  claim result.all_distinct(it => it.id)
  claim every it in result { roster.is_named(it, db) }
  claim every id: Text {
    result.any(it => it.id == id) == (contest.entrant_ids.has(id) and roster.is_student(db, id))
  }

  roster.by_name(db).filter(student => contest.entrant_ids.has(student.id))
}

pub fn summary(db: State, id: Str, contest: Contest) -> Summary {
  Summary {
    id,
    heading: Heading { title: contest.title, date: contest.date },
    stage: db.stage(id),
    entrant_count: entrants(db, contest).size,
    problem_count: contest.paper.size,
  }
}

export query list(teacher: Staff, db: State) -> List<Summary> {
  db.contests.all().keys().map(id => summary(db, id, access.contest(db, teacher, id)))
}

export mutation add(_: Staff, edit db: State, edit tx: Tx, heading: Heading) -> Text {
  id = tx.new_id()
  db.contests.insert(id, access.for_teachers(Contest { title: heading.title, date: heading.date }))
  id
}

export mutation update(teacher: Staff, edit db: State, id: Text, change: Edit<Heading>) -> Heading {
  contest = access.contest(db, teacher, id)
  heading = change.over(Heading { title: contest.title, date: contest.date })
  save(edit db, id, Contest { ..contest, title: heading.title, date: heading.date })
  heading
}

// What a teacher has in front of them when they decide to start a contest, or to delete it.
pub data Contents {
  id: Text,
  heading: Heading,
  stage: Stage = :planned,
  entrant_ids: List<Text>,
  paper: List<Text>,
}

pub fn unchanged_contest(db: State, teacher: Staff, seen: Seen<Contents>) -> Contest {
  id = seen.value.id
  contest = access.contest(db, teacher, id)
  seen.check_unchanged(Contents {
    id,
    heading: Heading { title: contest.title, date: contest.date },
    stage: db.stage(id),
    entrant_ids: entrants(db, contest).map(entrant => entrant.id),
    paper: contest.paper,
  })

  contest
}

export mutation delete(teacher: Staff, edit db: State, now: Now, seen: Seen<Contents>) {
  id = seen.value.id
  _ = unchanged_contest(db, teacher, seen)
  if db.sittings.count_under(id) > 0 {
    fail calls.invalid("Students have sat this contest, so it has to stay.")
  }

  db.contests.remove(id)
  db.stages.remove(id)
  db.fixed_papers.remove(id)
  credits.pay(edit db, now)  // It may have been running.
}

// This takes only the ticks that changed, so two teachers can work on one list at once.
export mutation set_entered(
  teacher: Staff,
  edit db: State,
  now: Now,
  id: Text,
  student_ids: List<Text>,
  is_entered: Bool,
) {
  claim if succeeds {
    access.saved_contest(old db, id) is some(before)
      and access.saved_contest(db, id) is some(after)
      and sets_ticks(before, after, student_ids, is_entered)
  }

  claim db.contests.differs_only_at((old db).contests, id)

  var contest = access.contest(db, teacher, id)
  match db.stage(id).as_of(now) {
    :planned => {}
    :running(_) => if not is_entered {
      fail calls.invalid("Nobody can be unticked once a contest has started.")
    }
    :ended | :published | :held_on_paper =>
      fail calls.invalid("This contest is over, so its entrants are fixed.")
  }

  spec saved = contest
  for done, student_id in student_ids {
    invariant sets_ticks(saved, contest, student_ids[..done], is_entered)

    if is_entered {
      _ = access.enrollment(db, teacher, student_id)
      _ = contest.entrant_ids.add(student_id)
    } else {
      _ = contest.entrant_ids.swap_remove(student_id)
    }
  }

  save(edit db, id, contest)
}

spec fn sets_ticks(before: Contest, after: Contest, student_ids: [Text], is_entered: Bool) -> Bool {
  every id: Text {
    after.entrant_ids.has(id)
      == if student_ids.has(id) { is_entered } else { before.entrant_ids.has(id) }
  }
}

pub fn save(edit db: State, id: Str, take contest: Contest) {
  db.contests.put(id, access.for_teachers(contest))
}
