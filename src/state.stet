// What the server saves, and the rules that every change has to follow.
import server/members
import server/private_rows { Private }
import server/saved_state
import server/store
import ./roles { Role }
import ./rows {
  Answer, Contest, Credit, Enrollment, Exposure, Family, FixedProblem, Misses, Outcome,
  OutcomeIndexes, Placing, Problem, ProblemIndexes, Solution, Stage, StageIndexes, UserName,
}
import ./access
import ./change_rules
import ./contest_rules

pub type State {
  // By user id. Show these to others, and not email addresses.
  pub names: store.Table<Text, UserName> = store.Table(),
  pub enrollments: store.Table<Text, Enrollment> = store.Table(),     // by user id
  pub contests: store.Table<Text, Private<Contest>> = store.Table(),  // by id
  pub families: store.Table<Text, Family> = store.Table(),            // by id

  // By user id. A teacher or an admin who has accepted is added when their role is next changed,
  // since until then their account shows that they've taught.
  pub former_teachers: store.Table<Text, ()> = store.Table(),

  // These two are by the problem's id.
  pub problems: store.Table<Text, Problem, store.InMemory, ProblemIndexes> = store.Table(),
  pub solutions: store.Table<Text, Private<Solution>> = store.Table(),

  // These three are by problem and student. An opening is when they first opened the solution.
  pub misses: store.Table<(Text, Text), Misses> = store.Table(),
  pub outcomes: store.Table<(Text, Text), Outcome, store.InMemory, OutcomeIndexes> = store.Table(),
  pub openings: store.Table<(Text, Text), Moment> = store.Table(),

  // By family and student, so nobody can be in it twice for one family.
  pub exposures: store.Table<(Text, Text), Exposure> = store.Table(),

  // These two are by the contest's id, and have no row for one that's still planned.
  pub stages: store.Table<Text, Stage, store.InMemory, StageIndexes> = store.Table(),
  pub fixed_papers: store.Table<Text, Private<List<FixedProblem>>> = store.Table(),

  // Who has sat what, by contest and student.
  pub sittings: store.Table<(Text, Text), ()> = store.Table(),

  // By contest, student and the problem's position on the paper.
  pub contest_answers: store.Table<(Text, Text, Int), Answer> = store.Table(),

  // By contest and student. These are only saved as the contest is published.
  pub placings: store.Table<(Text, Text), Placing> = store.Table(),

  // These two are by problem and student. A credit is unpaid until it's saved as their outcome.
  pub credits: store.Table<(Text, Text), Credit> = store.Table(),
  pub unpaid_credits: store.Table<(Text, Text), ()> = store.Table(),
}

// This is the stage that's saved. To allow for the time, use its `as_of`.
pub fn State.stage(self, contest_id: Str) -> Stage { @stages.get(contest_id) else :planned }

pub State is store.Tables

pub const database = saved_state.Database<State>.new()

// Users sign in with an email address that they've shown is theirs. Their session is in a cookie.
pub const store_options: saved_state.Options = saved_state.Options {
  members: members.Options {
    token_transport: :cookie,
    names: :confirmed_emails,
    // So that an admin who leaves can be removed by another. Any admin can then demote or disable
    // the rest, so say that in your README.
    top_role: Role.admin.rank(),
  },
}

pub State is saved_state.Stored {
  keeps_members = true
  keeps_jobs = true
  staff_role = Role.teacher.rank()  // The lowest rank for an export that takes `Staff`.

  // These run after every change. Each `keeps_rule` is also proved for every mutation, including
  // any that's added.
  fn rules(before: State, after: State, edit tx: saved_state.Tx) {
    // A new table won't compile until it's listed here.
    State {
      names,
      enrollments: _,
      contests: _,
      families: _,
      former_teachers,
      problems: _,
      solutions: _,
      misses: _,
      outcomes,
      openings,
      exposures,
      stages: _,
      fixed_papers: _,
      sittings: _,
      contest_answers: _,
      placings: _,
      credits: _,
      unpaid_credits: _,
    } = after

    is_teacher = tx.role >= Role.teacher.rank()

    only_own_name = names.all_changes(before.names, (member_id, _, _) => member_id == tx.user_id)
    tx.guard_rule("only a teacher can set someone else's name", only_own_name or is_teacher)

    kept_names = tx.keeps_rule(
      "only a teacher can rename anyone",
      is_teacher or names.all_old_rows(before.names, _ => false),
    )
    proved require kept_names

    // Whoever could make themselves a teacher could read every solution.
    tx.guard_rule(
      "a teacher can only make someone a student, and an admin gives the other roles",
      tx.members.new_roles().all(given => change_rules.may_give_role(tx.role, given.role)),
    )

    tx.guard_rule(
      "the list of students follows each change of role",
      change_rules.roster_follows_roles(after, tx.members),
    )

    tx.guard_rule("a former teacher never becomes a student", tx.members.new_roles().all(given => {
      given.role != Role.student.rank() or not former_teachers.has(given.id)
    }))

    kept_former_teachers = tx.keeps_rule(
      "a former teacher is never forgotten",
      former_teachers.all_old_rows(before.former_teachers, _ => false),
    )
    proved require kept_former_teachers

    kept_teaching = tx.keeps_rule(
      "only a teacher can change what teachers write",
      is_teacher or change_rules.leaves_teaching_alone(before, after),
    )
    proved require kept_teaching

    kept_own_work = tx.keeps_rule(
      "only a student answers, gives up or opens a solution, and only for themselves",
      change_rules.is_own_work(before, after, tx.user_id, tx.role),
    )
    proved require kept_own_work

    kept_points = tx.keeps_rule(
      "only the right answer earns a problem's points",
      change_rules.points_are_earned(before, after),
    )
    proved require kept_points

    kept_misses =
      tx.keeps_rule("a wrong answer stays counted", change_rules.misses_only_grow(before, after))
    proved require kept_misses

    kept_outcomes = tx.keeps_rule(
      "solving or giving up is for good",
      outcomes.all_old_rows(before.outcomes, _ => false),
    )
    proved require kept_outcomes

    kept_exposure = tx.keeps_rule(
      "exposure is never taken back",
      openings.all_old_rows(before.openings, _ => false)
        and exposures.all_old_rows(before.exposures, _ => false),
    )
    proved require kept_exposure

    kept_own_exposure = tx.keeps_rule(
      "only a teacher's change exposes someone else",
      is_teacher or exposures.all_changes(before.exposures, (key, _, _) => key.1 == tx.user_id),
    )
    proved require kept_own_exposure

    kept_to_family = tx.keeps_rule(
      "a student is only exposed to the family of a problem that they opened, or by a merge",
      change_rules.exposures_fit_their_families(before, after),
    )
    proved require kept_to_family

    kept_stages = tx.keeps_rule(
      "a contest never goes back, and only a teacher or the clock moves it on",
      contest_rules.stages_go_forward(before, after, tx.now, is_teacher),
    )
    proved require kept_stages

    kept_papers = tx.keeps_rule(
      "a paper is fixed once, as its contest stops being planned",
      contest_rules.papers_stay_fixed(before, after),
    )
    proved require kept_papers

    kept_practice_closed = tx.keeps_rule(
      "nobody practices during their contest",
      contest_rules.entrants_do_not_practice(before, after, tx.now),
    )
    proved require kept_practice_closed

    kept_sittings = tx.keeps_rule(
      "a sitting is for good, and so is its contest",
      contest_rules.sittings_stay(before, after),
    )
    proved require kept_sittings

    kept_own_sitting = tx.keeps_rule(
      "only an entrant sits a contest, by choice while it runs or as it's recorded on paper",
      contest_rules.sittings_are_chosen(before, after, tx.now, tx.user_id, tx.role),
    )
    proved require kept_own_sitting

    kept_answers = tx.keeps_rule(
      "a contest answer is only changed by its sitter, and before the end",
      contest_rules.answers_are_in_time(before, after, tx.now, tx.user_id),
    )
    proved require kept_answers

    kept_placings = tx.keeps_rule(
      "marks and places are saved as their contest is published, and never change",
      contest_rules.placings_stay_fixed(before, after),
    )
    proved require kept_placings

    kept_credits = tx.keeps_rule(
      "a contest only counts in practice as it's published, for a student's own right answers",
      contest_rules.credits_are_earned(before, after),
    )
    proved require kept_credits

    // The tests that break a rule on purpose skip this, and package.stet lets no other code do so.
    if not tx.skips_proof {
      proved require if before.is_fair() { after.is_fair() }
      proved require change_rules.versions_follow_answers(before, after)
      proved require change_rules.new_answers_are_plain(before, after)
      proved require contest_rules.entrants_stay(before, after, tx.now)
      proved require contest_rules.credits_fit_their_papers(before, after)
      proved require if before.honors_credits() { after.honors_credits() }
    }
  }

  // These are proved too, and a new release tests them on the rows that it starts with.
  fn invariants(before: State, after: State, edit checks: saved_state.Checks) {
    kept_earned = checks.keeps_rule(
      "a solution is only opened after solving or giving up",
      change_rules.openings_are_earned(before, after),
    )
    proved require kept_earned

    kept_exposed = checks.keeps_rule(
      "whoever has opened a solution is exposed to its family",
      change_rules.openers_are_exposed(before, after),
    )
    proved require kept_exposed

    kept_reasons = checks.keeps_rule(
      "nobody is exposed without having opened a solution",
      change_rules.exposures_have_openings(before, after),
    )
    proved require kept_reasons

    kept_whole = checks.keeps_rule(
      "a problem has a family and a solution, and stays once anyone has finished it",
      change_rules.problems_are_whole(before, after),
    )
    proved require kept_whole
  }
}

// The rules look at one change. This is what they add up to, for all of the rows: nobody has opened
// a solution unearned, or could pass for fresh to the family that it's in today.
pub spec fn State.is_fair(self) -> Bool {
  every key: (Text, Text) {
    if @openings.row(key) is not none {
      @outcomes.row(key) is not none
        and @problems.row(key.0) is some(problem)
        and @exposures.row((problem.family_id, key.1)) is not none
    }
  }
}

pub proof fn a_new_site_is_fair() { claim State {}.is_fair() }

// Nobody loses the points that a contest has earned them. Each credit has been paid in full, or
// else is waiting for a contest that its student is in, and whose end hasn't been saved.
pub spec fn State.honors_credits(self) -> Bool {
  every key: (Text, Text) {
    if @unpaid_credits.row(key) is not none {
      @credits.row(key) is not none and @outcomes.row(key) is none and any id: Text {
        @stage(id) is :running(_) and access.is_entrant(self, key.1, id)
      }
    } else if @credits.row(key) is some(credit) {
      @outcomes.row(key)?.verdict == :solved(credit.answer, credit.points)
    }
  }
}

pub proof fn a_new_site_honors_credits() { claim State {}.honors_credits() }
