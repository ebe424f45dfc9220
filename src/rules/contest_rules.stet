// The rules for holding a contest. What its right answers earn in practice is in credit_rules.stet.
import server/saved_state { Tx }
import ../access
import ../roles { Role }
import ../state { State }

pub fn check_change(before: State, after: State, edit tx: Tx) {
  is_teacher = tx.role >= Role.teacher.rank()

  kept_stages = tx.keeps_rule(
    "a contest never goes back, and only a teacher or the clock moves it on",
    stages_go_forward(before, after, tx.now, is_teacher),
  )
  proved require kept_stages

  kept_papers = tx.keeps_rule(
    "a paper is fixed once, as its contest stops being planned",
    papers_stay_fixed(before, after),
  )
  proved require kept_papers

  kept_practice_closed = tx.keeps_rule(
    "nobody practices during their contest",
    entrants_do_not_practice(before, after, tx.now),
  )
  proved require kept_practice_closed

  kept_sittings =
    tx.keeps_rule("a sitting is for good, and so is its contest", sittings_stay(before, after))
  proved require kept_sittings

  kept_own_sitting = tx.keeps_rule(
    "only an entrant sits a contest, by choice while it runs or as it's recorded on paper",
    sittings_are_chosen(before, after, tx.now, tx.user_id, tx.role),
  )
  proved require kept_own_sitting

  kept_answers = tx.keeps_rule(
    "a contest answer is only changed by its sitter, and before the end",
    answers_are_in_time(before, after, tx.now, tx.user_id),
  )
  proved require kept_answers

  kept_placings = tx.keeps_rule(
    "marks and places are saved as their contest is published, and never change",
    placings_stay_fixed(before, after),
  )
  proved require kept_placings

  if not tx.skips_proof {
    proved require entrants_stay(before, after, tx.now)
  }
}

fn stages_go_forward(before: State, after: State, now: Moment, is_teacher: Bool) -> Bool {
  after.stages.all_changes(before.stages, (id, _, new_stage) => {
    stage = new_stage else return is_teacher and not after.contests.has(id)
    match (before.stage(id).as_of(now), stage) {
      (:planned, :running(_) | :held_on_paper) | (:running(_), :ended) | (:ended, :published) =>
        is_teacher
      (:ended, :ended) => true  // Its time is up, and this change saves that.
      else => false
    }
  })
}

fn papers_stay_fixed(before: State, after: State) -> Bool {
  after.fixed_papers.all_changes(before.fixed_papers, (id, _, new_paper) => match new_paper {
    some(_) => before.stage(id) is :planned and after.stage(id) is not :planned
    none => not after.contests.has(id)
  })
}

// An outcome goes by the State after, since the change that ends a contest pays any credits.
fn entrants_do_not_practice(before: State, after: State, now: Moment) -> Bool {
  after.misses.all_changes(
    before.misses,
    ((_, student_id), _, _) => not access.is_competing(before, student_id, now),
  )
    and after.outcomes.all_changes(
      before.outcomes,
      ((_, student_id), _, _) => not access.is_competing(after, student_id, now),
    )
    and after.openings.all_changes(
      before.openings,
      ((_, student_id), _, _) => not access.is_competing(before, student_id, now),
    )
}

fn sittings_stay(before: State, after: State) -> Bool {
  after.sittings.all_old_rows(before.sittings, _ => false)
    and after.contests.all_changes(before.contests, (id, _, contest) => {
      contest is not none or after.sittings.count_under(id) == 0
    })
}

fn sittings_are_chosen(before: State, after: State, now: Moment, user_id: Str, rank: Int) -> Bool {
  after.sittings.all_changes(before.sittings, ((contest_id, student_id), _, _) => {
    if before.stage(contest_id) is :planned { return after.stage(contest_id) is :held_on_paper }
    student_id == user_id
      and rank == Role.student.rank()
      and before.stage(contest_id).as_of(now) is :running(_)
      and access.title_for_entrant(before, student_id, contest_id) is not none
  })
}

fn answers_are_in_time(before: State, after: State, now: Moment, user_id: Str) -> Bool {
  after.contest_answers.all_changes(before.contest_answers, ((contest_id, student_id, _), _, _) => {
    student_id == user_id
      and before.sittings.has((contest_id, student_id))
      and before.stage(contest_id).as_of(now) is :running(_)
  })
}

fn placings_stay_fixed(before: State, after: State) -> Bool {
  after.placings.all_changes(before.placings, ((contest_id, _), _, _) => {
    before.stage(contest_id) is not :published and after.stage(contest_id) is :published
  })
}

spec fn entrants_stay(before: State, after: State, now: Moment) -> Bool {
  every id: Text {
    if before.stage(id) is not :planned
        and access.saved_contest(before, id) is some(was)
        and access.saved_contest(after, id) is some(contest) {
      contest.paper == was.paper and every student_id: Text {
        contest.entrant_ids.has(student_id) == was.entrant_ids.has(student_id)
          or (contest.entrant_ids.has(student_id) and access.is_running(before, id, now))
      }
    }
  }
}
