// What the server saves. The rules that every change has to follow are in rules/, by subject.
import server/members
import server/private_rows { Private }
import server/saved_state
import server/store
import ./roles { Role }
import ./rows {
  Answer, Contest, Credit, Enrollment, Exposure, Family, FixedProblem, Misses, Outcome,
  OutcomeIndexes, Placing, Problem, ProblemIndexes, Solution, Stage, StageIndexes, UserName,
}
import ./rules/contest_rules
import ./rules/credit_rules
import ./rules/exposure_rules
import ./rules/people_rules
import ./rules/practice_rules
import ./rules/teaching_rules

pub type State {
  // By user id. Show these to others, and not email addresses.
  pub names: store.Table<Text, UserName> = store.Table(),
  pub enrollments: store.Table<Text, Enrollment> = store.Table(),     // by user id
  pub contests: store.Table<Text, Private<Contest>> = store.Table(),  // by id
  pub families: store.Table<Text, Family> = store.Table(),            // by id

  // By user id. A teacher or an admin who has accepted is added when their role is next changed,
  // since until then their account shows that they've taught.
  pub former_teachers: store.Table<Text, ()> = store.Table(),

  // These two are by the problem's id.
  pub problems: store.Table<Text, Problem, store.InMemory, ProblemIndexes> = store.Table(),
  pub solutions: store.Table<Text, Private<Solution>> = store.Table(),

  // These three are by problem and student. An opening is when they first opened the solution.
  pub misses: store.Table<(Text, Text), Misses> = store.Table(),
  pub outcomes: store.Table<(Text, Text), Outcome, store.InMemory, OutcomeIndexes> = store.Table(),
  pub openings: store.Table<(Text, Text), Moment> = store.Table(),

  // By family and student, so nobody can be in it twice for one family.
  pub exposures: store.Table<(Text, Text), Exposure> = store.Table(),

  // These two are by the contest's id, and have no row for one that's still planned.
  pub stages: store.Table<Text, Stage, store.InMemory, StageIndexes> = store.Table(),
  pub fixed_papers: store.Table<Text, Private<List<FixedProblem>>> = store.Table(),

  // Who has sat what, by contest and student.
  pub sittings: store.Table<(Text, Text), ()> = store.Table(),

  // By contest, student and the problem's position on the paper.
  pub contest_answers: store.Table<(Text, Text, Int), Answer> = store.Table(),

  // By contest and student. These are only saved as the contest is published.
  pub placings: store.Table<(Text, Text), Placing> = store.Table(),

  // These two are by problem and student. A credit is unpaid until it's saved as their outcome.
  pub credits: store.Table<(Text, Text), Credit> = store.Table(),
  pub unpaid_credits: store.Table<(Text, Text), ()> = store.Table(),
}

// This is the stage that's saved. To allow for the time, use its `as_of`.
pub fn State.stage(self, contest_id: Str) -> Stage { @stages.get(contest_id) else :planned }

pub State is store.Tables

pub const database = saved_state.Database<State>.new()

// Users sign in with an email address that they've shown is theirs. Their session is in a cookie.
pub const store_options: saved_state.Options = saved_state.Options {
  members: members.Options {
    token_transport: :cookie,
    names: :confirmed_emails,
    // So that an admin who leaves can be removed by another. Any admin can then demote or disable
    // the rest, so say that in your README.
    top_role: Role.admin.rank(),
  },
}

pub State is saved_state.Stored {
  keeps_members = true
  keeps_jobs = true
  staff_role = Role.teacher.rank()  // The lowest rank for an export that takes `Staff`.

  // These run after every change, and compare the State before it with the State after it. A file
  // in rules/ names its rules at the top, and says below what each means. There are three kinds:
  // - A `guard_rule` refuses a change that breaks it.
  // - A `keeps_rule` does too, and is also proved for every mutation, including any that's added.
  // - A line under `if not tx.skips_proof` is only proved, so it can read any row, even a private
  //   one. Only the tests that break a rule on purpose skip it, as package.stet ensures.
  fn rules(before: State, after: State, edit tx: saved_state.Tx) {
    // A new table won't compile until it's listed here, as a reminder to give it rules.
    State {
      names: _,
      enrollments: _,
      contests: _,
      families: _,
      former_teachers: _,
      problems: _,
      solutions: _,
      misses: _,
      outcomes: _,
      openings: _,
      exposures: _,
      stages: _,
      fixed_papers: _,
      sittings: _,
      contest_answers: _,
      placings: _,
      credits: _,
      unpaid_credits: _,
    } = after

    people_rules.check_change(before, after, edit tx)
    teaching_rules.check_change(before, after, edit tx)
    practice_rules.check_change(before, after, edit tx)
    exposure_rules.check_change(before, after, edit tx)
    contest_rules.check_change(before, after, edit tx)
    credit_rules.check_change(before, after, edit tx)

    // A function only hands its helpers' `proved require` lines on to its callers, which are the
    // mutations, if it has one of its own.
    proved require true
  }

  // These run and are proved in the same way. A new release also tests them on the rows that it
  // starts with, as if one change had added them all.
  fn invariants(before: State, after: State, edit checks: saved_state.Checks) {
    practice_rules.check_rows(before, after, edit checks)
    exposure_rules.check_rows(before, after, edit checks)
    teaching_rules.check_rows(before, after, edit checks)
    proved require true  // as above
  }
}
