// A contest, as its entrants see it: they open its paper, save answers and read their results.
import calls { Edit }
import server/backend { Now, User }
import ./access { Entrant }
import ./credits
import ./roles { Role }
import ./rows { Answer, AnswerOrBlank, Placing }
import ./state { State }

// The page is sent how long is left, and not a time, since its clock may be wrong. That's 0 just
// when the contest is over.
pub data Entered { key id: Text, title: Text, seconds_left: Int, has_sat: Bool, is_published: Bool }

// This has no id, since that would lead to the problem's title and family in practice.
pub data Asked { statement: Text, points: Int, answer: AnswerOrBlank }

pub data OwnResult {
  marks: List<Bool>,
  score: Int,
  place: Int,
  sat_count: Int,
  practice_points: Int,
}

pub data Desk { contest: Entered, paper: List<Asked>?, own_result: OwnResult? }

fn Entered.new(db: State, now: Moment, student_id: Str, id: Str, title: Str) -> Entered {
  Entered {
    id,
    title,
    seconds_left: db.stage(id).seconds_left(now),
    has_sat: db.sittings.has((id, student_id)),
    is_published: db.stage(id) is :published,
  }
}

export query mine(user: User, db: State, now: Now) -> List<Entered> {
  claim if succeeds {
    every id: Text {
      result.any(it => it.id == id) == access.is_entrant(db, user.id, id)
    }
  }

  access.check_is_student(user)
  db.stages.all().keys().map(id => if_entered(db, now, user.id, id)).filter_map(it => copy it)
}

fn if_entered(db: State, now: Moment, student_id: Str, id: Str) -> Entered? {
  Entered(db, now, student_id, id, try access.title_for_entrant(db, student_id, id))
}

spec fn may_see(user: User, db: State, id: Str) -> Bool {
  user.role == Role.student.rank() and access.is_entrant(db, user.id, id)
}

export query desk(user: User, db: State, now: Now, id: Text) -> Desk {
  claim succeeds == may_see(user, db, id)
  claim if succeeds {
    (result.paper is not none)
      == (db.sittings.row((id, user.id)) is not none
        and db.fixed_papers.row(id) is not none
        and (access.is_running(db, id, now) or not access.is_competing(db, user.id, now)))
  }

  // It's the paper as it was fixed, with their own answers.
  claim if succeeds and result.paper is some(shown) {
    access.saved_paper(db, id) is some(fixed)
      and shown.size == fixed.size
      and every i in 0..shown.size {
        shown[i].statement == fixed[i].statement
          and shown[i].points == fixed[i].points
          and shown[i].answer == (db.contest_answers.row((id, user.id, i)) else "")
      }
  }

  claim if succeeds {
    (result.own_result is not none)
      == (db.stage(id) is :published
        and db.placings.row((id, user.id)) is not none
        and not access.is_competing(db, user.id, now))
  }

  claim if succeeds and result.own_result is some(shown) {
    db.placings.row((id, user.id))
      == Placing { marks: shown.marks, score: shown.score, place: shown.place }
  }

  entrant = access.entrant(user, db, id)
  sat_paper = access.sat_paper(db, entrant, now)
  Desk {
    contest: Entered(db, now, entrant.id, id, entrant.title),
    paper: sat_paper.map(paper => List.filled_by(paper.size, i => Asked {
      statement: paper[i].statement,
      points: paper[i].points,
      answer: saved_answer(db, id, entrant.id, i),
    })),
    own_result: access.own_placing(db, entrant, now).map(it => OwnResult {
      marks: it.marks,
      score: it.score,
      place: it.place,
      sat_count: db.sittings.count_under(id),
      practice_points: credits.points_added(db, id, entrant.id, sat_paper else []),
    }),
  }
}

pub fn saved_answer(db: State, id: Str, student_id: Str, position: Int) -> AnswerOrBlank {
  db.contest_answers.get((id, student_id, position)) else ""
}

export mutation open_paper(user: User, edit db: State, now: Now, id: Text) {
  claim succeeds == (may_see(user, old db, id) and access.is_running(old db, id, now))
  claim if succeeds { db.sittings.row((id, user.id)) is not none }
  claim db.sittings.differs_only_at((old db).sittings, (id, user.id))
  claim identical(db, State { ..old db, sittings: db.sittings })

  entrant = entrant_in_time(user, db, now, id)
  if not db.sittings.has((id, entrant.id)) { db.sittings.insert((id, entrant.id), ()) }
}

export mutation save_answer(
  user: User,
  edit db: State,
  now: Now,
  id: Text,
  position: Int,
  change: Edit<AnswerOrBlank>,
) -> AnswerOrBlank {
  claim if succeeds {
    (db.contest_answers.row((id, user.id, position)) else "") == result
  }

  claim db.contest_answers.differs_only_at((old db).contest_answers, (id, user.id, position))
  claim identical(db, State { ..old db, contest_answers: db.contest_answers })

  entrant = entrant_in_time(user, db, now, id)
  paper = access.sat_paper(db, entrant, now) else fail calls.invalid("Open the paper first.")
  if not (0 <= position < paper.size) { fail calls.invalid("The paper has no such problem.") }

  typed = change.over(saved_answer(db, id, entrant.id, position))
  if Answer.of(typed) is some(answer) {
    db.contest_answers.put((id, entrant.id, position), answer)
  } else {
    db.contest_answers.remove((id, entrant.id, position))
  }

  saved_answer(db, id, entrant.id, position)
}

fn entrant_in_time(user: User, db: State, now: Moment, id: Str) -> Entrant {
  entrant = access.entrant(user, db, id)
  if db.stage(id).as_of(now) is not :running(_) { fail calls.invalid("This contest has ended.") }
  entrant
}
