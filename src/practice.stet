// What a student does with one problem: answers it, gives up on it, and opens its solution.
import calls { Seen }
import server/backend { Now, User }
import ./access { Student }
import ./exposure
import ./guessing
import ./roles { Role }
import ./rows { Answer, Outcome, Problem }
import ./state { State }

// What a student's answer, or their choice to give up, depends on.
pub data Question { id: Text, statement: Text, points: Int }

pub type Progress = untried | trying | solved(points: Int) | gave_up
pub data ShownSolution { answer: Text, working: Text }

pub data Exercise {
  question: Question,
  title: Text,
  family: Text,
  progress: Progress,
  miss_count: Int,
  latest_misses: List<Text>,
  tries_before_change: List<Text>,
  has_answer_changed: Bool,  // since their last try
  seconds_to_wait: Int,
  has_seen_family: Bool,
  solution: ShownSolution?,
}

fn Question.new(id: Str, problem: Problem) -> Question {
  Question { id, statement: problem.statement, points: problem.points }
}

pub fn progress(db: State, problem_id: Str, student_id: Str) -> Progress {
  match db.outcomes.get((problem_id, student_id))?.verdict {
    some(:solved(_, points)) => :solved(points)
    some(:gave_up) => :gave_up
    none => if db.misses.has((problem_id, student_id)) { :trying } else { :untried }
  }
}

spec fn may_practice(user: User, db: State, now: Moment, problem_id: Str) -> Bool {
  user.role == Role.student.rank()
    and not access.is_competing(db, user.id, now)
    and db.problems.row(problem_id)?.is_posted == true
}

spec fn is_up_to_date(question: Question, db: State) -> Bool {
  db.problems.row(question.id) is some(problem)
    and question.statement == problem.statement
    and question.points == problem.points
}

spec fn is_current_miss(db: State, problem_id: Str, student_id: Str, typed: Str) -> Bool {
  db.misses.row((problem_id, student_id)) is some(misses)
    and misses.answer_version == db.problems.row(problem_id)?.answer_version
    and any miss in misses.latest { miss == typed }
}

export query exercise(user: User, db: State, now: Now, id: Text) -> Exercise {
  claim succeeds == may_practice(user, db, now, id)
  claim if succeeds and result.solution is not none {
    db.outcomes.row((id, user.id)) is not none and db.openings.row((id, user.id)) is not none
  }

  // Once they've opened it they get it, and it's this problem's own.
  claim if succeeds and access.may_read_solution(db, id, user.id) {
    result.solution?.answer == access.saved_solution(db, id)?.answer
      and result.solution?.working == access.saved_solution(db, id)?.working
  }

  // `answer` and `give_up` accept the question as it's shown here.
  claim if succeeds {
    result.question.id == id and is_up_to_date(result.question, db)
  }

  // The notice is for just those who last tried an older answer, and haven't finished.
  claim if succeeds {
    result.has_answer_changed
      == (db.misses.row((id, user.id)) is some(tried)
        and tried.answer_version != db.problems.row(id)?.answer_version
        and db.outcomes.row((id, user.id)) is none)
  }

  // A try is only shown as a miss if it was marked against the answers that the problem has now.
  claim if succeeds {
    every miss in result.latest_misses { is_current_miss(db, id, user.id, miss) }
  }

  student = access.student(user, db, now)
  problem = access.posted_problem(db, student, id)
  misses = db.misses.get((id, student.id))
  tries = misses.map(it => guessing.as_of(it, problem.answer_version))
  so_far = progress(db, id, student.id)
  Exercise {
    question: Question(id, problem),
    title: problem.title,
    family: db.families.get(problem.family_id)?.name else panic("every problem has a family"),
    progress: so_far,
    miss_count: misses?.count else 0,
    latest_misses: tries?.latest else [],
    tries_before_change: tries?.before_change else [],
    has_answer_changed: so_far is :trying and misses?.answer_version != problem.answer_version,
    seconds_to_wait: guessing.seconds_to_wait(misses, now),
    has_seen_family: db.exposures.has((problem.family_id, student.id)),
    solution: access.opened_solution(db, student, id)
      .map(it => ShownSolution { answer: it.answer, working: it.working }),
  }
}

spec fn may_finish(user: User, db: State, now: Moment, question: Question) -> Bool {
  may_practice(user, db, now, question.id)
    and is_up_to_date(question, db)
    and db.outcomes.row((question.id, user.id)) is none
    and db.unpaid_credits.row((question.id, user.id)) is none
}

spec fn opens_nothing(before: State, after: State) -> Bool {
  identical(after.openings, before.openings) and identical(after.exposures, before.exposures)
}

// Returns whether the answer is right. A wrong one isn't a failure, since it has to be saved.
export mutation answer(
  user: User,
  edit db: State,
  now: Now,
  seen: Seen<Question>,
  typed: Answer,
) -> Bool {
  spec work = (seen.value.id, user.id)

  claim succeeds
    == (may_finish(user, old db, now, seen.value)
      and guessing.seconds_to_wait((old db).misses.row(work), now) == 0)
  claim if succeeds {
    result == access.is_right_answer(old db, seen.value.id, typed)
  }

  // A right answer earns the points that were shown, and a wrong one is counted and costs nothing.
  claim if succeeds and result {
    db.outcomes.row(work)?.verdict == :solved(typed, seen.value.points)
  }

  claim if succeeds and not result {
    db.outcomes.row(work) is none
      and db.misses.row(work)?.count == ((old db).misses.row(work)?.count else 0) + 1
      and db.misses.row(work)?.last_at == now
  }

  // A miss ends any notice, and the tries from before the change stay apart.
  claim if succeeds and not result {
    db.misses.row(work) is some(saved)
      and saved.answer_version == db.problems.row(seen.value.id)?.answer_version
      and every miss in saved.latest {
        miss == typed or is_current_miss(old db, seen.value.id, user.id, miss)
      }
  }

  claim db.outcomes.differs_only_at((old db).outcomes, work)
  claim opens_nothing(old db, db)

  student = access.student(user, db, now)
  problem = unfinished_problem(db, student, seen)
  key = (seen.value.id, student.id)
  misses = db.misses.get(key)

  // This comes before the answer is marked, so that a guess during a pause reveals nothing.
  wait = guessing.seconds_to_wait(misses, now)
  if wait > 0 {
    fail calls.invalid("You can try again in {wait.with_noun("second", "seconds")}.")
  }

  if not access.is_right_answer(db, seen.value.id, typed) {
    db.misses.put(key, guessing.add_miss(misses, typed, problem.answer_version, now))
    return false
  }

  db.outcomes.insert(key, Outcome { verdict: :solved(typed, problem.points), at: now })
  true
}

export mutation give_up(user: User, edit db: State, now: Now, seen: Seen<Question>) {
  spec work = (seen.value.id, user.id)

  claim succeeds == may_finish(user, old db, now, seen.value)
  claim if succeeds { db.outcomes.row(work)?.verdict == :gave_up }
  claim db.outcomes.differs_only_at((old db).outcomes, work)
  claim opens_nothing(old db, db)

  student = access.student(user, db, now)
  _ = unfinished_problem(db, student, seen)
  db.outcomes.insert((seen.value.id, student.id), Outcome { verdict: :gave_up, at: now })
}

fn unfinished_problem(db: State, student: Student, seen: Seen<Question>) -> Problem {
  id = seen.value.id
  problem = access.posted_problem(db, student, id)

  // Practice reopens the moment that a contest's time is up, just before the credits are paid.
  if db.unpaid_credits.has((id, student.id)) {
    fail calls.invalid("You've already solved this problem, in a contest.")
  }

  match progress(db, id, student.id) {
    :solved(_) => fail calls.invalid("You've already solved this problem.")
    :gave_up => fail calls.invalid("You've given up this problem's points.")
    :untried | :trying => seen.check_unchanged(Question(id, problem))
  }

  problem
}

export mutation open_solution(user: User, edit db: State, now: Now, id: Text) {
  // The rules would all hold if this always refused, so it claims exactly when it doesn't.
  claim succeeds
    == (may_practice(user, old db, now, id) and (old db).outcomes.row((id, user.id)) is not none)
  claim if succeeds { access.may_read_solution(db, id, user.id) }
  claim db.openings.differs_only_at((old db).openings, (id, user.id))

  student = access.student(user, db, now)
  problem = access.posted_problem(db, student, id)
  key = (id, student.id)
  if not db.outcomes.has(key) {
    fail calls.forbidden("To open the solution, solve the problem or give up its points.")
  }

  if not db.openings.has(key) { db.openings.insert(key, now) }
  exposure.record(edit db, problem.family_id, student.id, id)
}
