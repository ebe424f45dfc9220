// Proves that what a student reads doesn't depend on a secret. Each function asks a query, changes
// the secret, and asks again. Nothing calls this code.
import calls { CallError }
import error
import server/backend { Now, User }
import server/private_rows { Private }
import ./access
import ./catalog { Catalog }
import ./practice { Exercise }
import ./rows {
  Contest, Answer, Credit, Exposure, FixedProblem, Misses, Placing, Problem, Solution,
}
import ./scores { Standing }
import ./sitting { Desk, Entered }
import ./state { State }

// Every query about problems, points or contests that doesn't take `Staff`. Add a case for each new
// one.
pub type Query = exercise(id: Text) | catalog | standings | contests | desk(id: Text)

type Reply =
  | exercise(Exercise)
  | catalog(Catalog)
  | standings(List<Standing>)
  | contests(List<Entered>)
  | desk(Desk)
  | refused(CallError)
  | failed(error.Error)

fn reply_to(user: User, db: State, now: Now, asked: Query) -> Reply {
  match asked {
    :exercise(id) => Reply.exercise(practice.exercise(user, db, now, id))
    :catalog => Reply.catalog(catalog.mine(user, db, now))
    :standings => Reply.standings(scores.standings(user, db))
    :contests => Reply.contests(sitting.mine(user, db, now))
    :desk(id) => Reply.desk(sitting.desk(user, db, now, id))
  } catch refusal {
    match refusal {
      CallError(why) => :refused(why)
      error.Error(why) => :failed(why)
    }
  }
}

pub fn unopened_solution_changes_no_reply(
  user: User,
  edit db: State,
  now: Now,
  asked: Query,
  problem_id: Text,
  other: Private<Solution>,
) -> ProofOnly<Bool> fails nothing {
  claim result

  // This doesn't ask access.stet, or a mistake there would change the rule along with the code.
  work = (problem_id, user.id)
  is_posted = db.problems.get(problem_id)?.is_posted == true
  if is_posted and db.outcomes.has(work) and db.openings.has(work) { return proof_only(true) }

  before = reply_to(user, db, now, asked)
  db.solutions.put(problem_id, other)
  after = reply_to(user, db, now, asked)
  proof_only(identical(before, after))
}

// This is for a contest that hasn't been started on the site, or that the student isn't ticked for.
pub fn contest_changes_no_reply(
  user: User,
  edit db: State,
  now: Now,
  asked: Query,
  contest_id: Text,
  other: Private<Contest>,
) -> ProofOnly<Bool> fails nothing {
  claim result

  if access.title_for_entrant(db, user.id, contest_id) is not none { return proof_only(true) }
  before = reply_to(user, db, now, asked)
  db.contests.put(contest_id, other)
  if access.title_for_entrant(db, user.id, contest_id) is not none { return proof_only(true) }
  prove every id: Text {
    access.title_for_entrant(db, user.id, id) == access.title_for_entrant(old db, user.id, id)
  }

  prove access.is_competing(db, user.id, now) == access.is_competing(old db, user.id, now)

  after = reply_to(user, db, now, asked)
  prove if asked is :contests { identical(before, after) }
  prove if asked is :desk(_) { identical(before, after) }
  proof_only(identical(before, after))
}

pub fn unsat_paper_changes_no_reply(
  user: User,
  edit db: State,
  now: Now,
  asked: Query,
  contest_id: Text,
  other: Private<List<FixedProblem>>,
) -> ProofOnly<Bool> fails nothing {
  claim result

  if db.sittings.has((contest_id, user.id)) { return proof_only(true) }
  before = reply_to(user, db, now, asked)
  db.fixed_papers.put(contest_id, other)
  after = reply_to(user, db, now, asked)
  proof_only(identical(before, after))
}

// The solution may be one that they've opened, and the placing and the credit their own.
pub fn no_solution_or_mark_changes_a_reply_during_a_contest(
  user: User,
  edit db: State,
  now: Now,
  asked: Query,
  problem_id: Text,
  solution: Private<Solution>,
  contest_id: Text,
  student_id: Text,
  placing: Placing,
  credit: Credit,
) -> ProofOnly<Bool> fails nothing {
  claim result

  if not access.is_competing(db, user.id, now) { return proof_only(true) }
  before = reply_to(user, db, now, asked)
  db.solutions.put(problem_id, solution)
  db.placings.put((contest_id, student_id), placing)
  db.credits.put((problem_id, student_id), credit)
  db.unpaid_credits.put((problem_id, student_id), ())
  after = reply_to(user, db, now, asked)
  proof_only(identical(before, after))
}

pub fn classmates_contest_work_changes_no_reply(
  user: User,
  edit db: State,
  now: Now,
  asked: Query,
  contest_id: Text,
  student_id: Text,
  position: Int,
  answer: Answer,
  placing: Placing,
  problem_id: Text,
  credit: Credit,
) -> ProofOnly<Bool> fails nothing {
  claim result

  if student_id == user.id { return proof_only(true) }
  before = reply_to(user, db, now, asked)
  db.contest_answers.put((contest_id, student_id, position), answer)
  db.placings.put((contest_id, student_id), placing)
  db.credits.put((problem_id, student_id), credit)
  db.unpaid_credits.put((problem_id, student_id), ())
  after = reply_to(user, db, now, asked)
  proof_only(identical(before, after))
}

// A classmate's giving up is in a table that the scores walk, so access.tests covers that.

pub fn classmates_guesses_change_no_reply(
  user: User,
  edit db: State,
  now: Now,
  asked: Query,
  problem_id: Text,
  student_id: Text,
  other: Misses,
) -> ProofOnly<Bool> fails nothing {
  claim result

  if student_id == user.id { return proof_only(true) }
  before = reply_to(user, db, now, asked)
  db.misses.put((problem_id, student_id), other)
  prove every id: Text {
    practice.progress(db, id, user.id) == practice.progress(old db, id, user.id)
  }

  after = reply_to(user, db, now, asked)
  prove if asked is :catalog { identical(before, after) }
  prove if asked is :exercise(_) { identical(before, after) }
  proof_only(identical(before, after))
}

pub fn classmates_opening_changes_no_reply(
  user: User,
  edit db: State,
  now: Now,
  asked: Query,
  problem_id: Text,
  student_id: Text,
  other: Moment,
) -> ProofOnly<Bool> fails nothing {
  claim result

  if student_id == user.id { return proof_only(true) }
  before = reply_to(user, db, now, asked)
  db.openings.put((problem_id, student_id), other)
  after = reply_to(user, db, now, asked)
  proof_only(identical(before, after))
}

pub fn classmates_exposure_changes_no_reply(
  user: User,
  edit db: State,
  now: Now,
  asked: Query,
  family_id: Text,
  student_id: Text,
  other: Exposure,
) -> ProofOnly<Bool> fails nothing {
  claim result

  if student_id == user.id { return proof_only(true) }
  before = reply_to(user, db, now, asked)
  db.exposures.put((family_id, student_id), other)
  after = reply_to(user, db, now, asked)
  proof_only(identical(before, after))
}

// The catalog walks the problems, which a proof can't follow through a change. So it claims for
// itself that it lists nothing hidden.
pub fn hidden_problem_changes_no_reply(
  user: User,
  edit db: State,
  now: Now,
  asked: Query,
  problem_id: Text,
  hidden: Problem,
) -> ProofOnly<Bool> fails nothing {
  claim result

  if asked is :catalog { return proof_only(true) }
  if hidden.is_posted or db.problems.get(problem_id)?.is_posted == true { return proof_only(true) }
  before = reply_to(user, db, now, asked)
  db.problems.put(problem_id, hidden)
  after = reply_to(user, db, now, asked)
  proof_only(identical(before, after))
}
