// What the rules in state.stet about holding a contest mean. Like those in change_rules.stet, they
// compare the State before a change with the State after it.
import ./access
import ./roles { Role }
import ./rows { Credit }
import ./state { State }

pub fn stages_go_forward(before: State, after: State, now: Moment, is_teacher: Bool) -> Bool {
  after.stages.all_changes(before.stages, (id, _, new_stage) => {
    stage = new_stage else return is_teacher and not after.contests.has(id)
    match (before.stage(id).as_of(now), stage) {
      (:planned, :running(_) | :held_on_paper) | (:running(_), :ended) | (:ended, :published) =>
        is_teacher
      (:ended, :ended) => true  // Its time is up, and this change saves that.
      else => false
    }
  })
}

pub fn papers_stay_fixed(before: State, after: State) -> Bool {
  after.fixed_papers.all_changes(before.fixed_papers, (id, _, new_paper) => match new_paper {
    some(_) => before.stage(id) is :planned and after.stage(id) is not :planned
    none => not after.contests.has(id)
  })
}

// An outcome goes by the State after, since the change that ends a contest pays any credits.
pub fn entrants_do_not_practice(before: State, after: State, now: Moment) -> Bool {
  after.misses.all_changes(
    before.misses,
    (key, _, _) => not access.is_competing(before, key.1, now),
  )
    and after.outcomes.all_changes(
      before.outcomes,
      (key, _, _) => not access.is_competing(after, key.1, now),
    )
    and after.openings.all_changes(
      before.openings,
      (key, _, _) => not access.is_competing(before, key.1, now),
    )
}

pub fn sittings_stay(before: State, after: State) -> Bool {
  after.sittings.all_old_rows(before.sittings, _ => false)
    and after.contests.all_changes(before.contests, (id, _, contest) => {
      contest is not none or after.sittings.count_under(id) == 0
    })
}

pub fn sittings_are_chosen(
  before: State,
  after: State,
  now: Moment,
  user_id: Str,
  rank: Int,
) -> Bool {
  after.sittings.all_changes(before.sittings, (key, _, _) => {
    (contest_id, student_id) = key
    if before.stage(contest_id) is :planned { return after.stage(contest_id) is :held_on_paper }
    student_id == user_id
      and rank == Role.student.rank()
      and before.stage(contest_id).as_of(now) is :running(_)
      and access.title_for_entrant(before, student_id, contest_id) is not none
  })
}

pub fn answers_are_in_time(before: State, after: State, now: Moment, user_id: Str) -> Bool {
  after.contest_answers.all_changes(before.contest_answers, (key, _, _) => {
    (contest_id, student_id, _) = key
    student_id == user_id
      and before.sittings.has((contest_id, student_id))
      and before.stage(contest_id).as_of(now) is :running(_)
  })
}

pub fn placings_stay_fixed(before: State, after: State) -> Bool {
  after.placings.all_changes(before.placings, (key, _, _) => {
    before.stage(key.0) is not :published and after.stage(key.0) is :published
  })
}

pub fn credits_are_earned(before: State, after: State) -> Bool {
  after.credits.all_changes(before.credits, (key, old_credit, new_credit) => {
    (none, some(credit)) = (old_credit, new_credit) else return false
    (problem_id, student_id) = key
    Credit { contest_id, position, answer, points } = credit
    before.stage(contest_id) is not :published
      and after.stage(contest_id) is :published
      and after.placings.get((contest_id, student_id))?.marks.get(position) == true
      and before.contest_answers.get((contest_id, student_id, position)) == answer
      and not before.outcomes.has(key)
      and before.problems.get(problem_id) is some(problem)
      and problem.is_posted
      and problem.points == points
  })
}

// The rule above can't read a paper, so this adds that the answer was to that problem.
pub spec fn credits_fit_their_papers(before: State, after: State) -> Bool {
  every key: (Text, Text) {
    if before.credits.row(key) is none and after.credits.row(key) is some(credit) {
      access.paper_in(before.fixed_papers.row(credit.contest_id)) is some(paper)
        and paper.get(credit.position)?.problem_id == key.0
    }
  }
}

pub spec fn entrants_stay(before: State, after: State, now: Moment) -> Bool {
  every id: Text {
    if before.stage(id) is not :planned
        and access.saved_contest(before, id) is some(was)
        and access.saved_contest(after, id) is some(contest) {
      contest.paper == was.paper and every student_id: Text {
        contest.entrant_ids.has(student_id) == was.entrant_ids.has(student_id)
          or (contest.entrant_ids.has(student_id) and access.is_running(before, id, now))
      }
    }
  }
}
