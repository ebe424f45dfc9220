// Problems, as teachers write and see them. Students use practice.stet.
import calls { Edit, Seen }
import fields
import server/backend { Staff, Tx }
import ../share/topics
import ./access
import ./marking
import ./rows { Answer, AnswerLines, Passage, Points, Problem, Solution, Title }
import ./state { State }

// What a teacher can edit.
pub data Content {
  title: Title,
  statement: Passage,
  points: Points = 5,
  answer: Answer,
  also_accepted: AnswerLines,
  working: Passage,
  is_posted: Bool,
}

pub data FullProblem { id: Text, family_id: Text, family: Text, content: Content }

pub data ListedProblem {
  id: Text,
  title: Text,
  family: Text,
  topic: Text,
  topic_id: Text,
  points: Int,
  is_posted: Bool,
  solved: Int,
  gave_up: Int,
  opened: Int,
}

pub ListedProblem is fields.Fields

pub fn full_problem(db: State, teacher: Staff, id: Str) -> FullProblem {
  Problem { family_id, title, statement, points, is_posted, .. } = access.problem(db, teacher, id)
  Solution { answer, also_accepted, working } = access.solution(db, teacher, id)
  content = Content { title, statement, points, answer, also_accepted, working, is_posted }
  FullProblem { id, family_id, family: access.family(db, teacher, family_id).name, content }
}

export query one(teacher: Staff, db: State, id: Text) -> FullProblem {
  full_problem(db, teacher, id)
}

export query list(teacher: Staff, db: State) -> List<ListedProblem> {
  db.problems.all().to_list().map(((id, problem)) => {
    family = access.family(db, teacher, problem.family_id)
    outcomes = db.outcomes.all().under(id).values()
    ListedProblem {
      id,
      title: problem.title,
      family: family.name,
      topic: family.topic,
      topic_id: topics.id_of(family.topic),
      points: problem.points,
      is_posted: problem.is_posted,
      solved: outcomes.count(outcome => outcome.verdict is :solved(_, _)),
      gave_up: outcomes.count(outcome => outcome.verdict is :gave_up),
      opened: db.openings.count_under(id),
    }
  })
}

// The proofs of secrecy are about the table of solutions, so each part has to go in the right one.
spec fn is_saved(db: State, id: Str, family_id: Str, written: Content) -> Bool {
  Content { title, statement, points, answer, also_accepted, working, is_posted } = written
  db.problems.row(id)?.answer_version is some(answer_version)
    and db.problems.row(id)
      == Problem { family_id, title, statement, points, is_posted, answer_version }
    and access.saved_solution(db, id) == Solution { answer, also_accepted, working }
}

export mutation add(
  teacher: Staff,
  edit db: State,
  edit tx: Tx,
  family_id: Text,
  content: Content,
) -> Text {
  claim if succeeds { is_saved(db, result, family_id, content) }

  _ = access.family(db, teacher, family_id)
  id = tx.new_id()
  insert(edit db, id, family_id, content)
  id
}

pub fn insert(edit db: State, id: Str, family_id: Str, content: Content) {
  check_answer(content.answer)
  db.problems.insert(id, content.problem(family_id, 0))
  db.solutions.insert(id, access.for_teachers(content.solution()))
}

fn check_answer(answer: Str) {
  if marking.is_tex(answer) {
    fail calls.invalid(
      "Write the answer as a student would type it, such as 1/2, with no backslash and no dollars around it.",
      field: "answer",
    )
  }
}

export mutation update(teacher: Staff, edit db: State, id: Text, change: Edit<Content>) -> Content {
  claim if succeeds {
    (old db).problems.row(id) is some(problem) and is_saved(db, id, problem.family_id, result)
  }

  // Nothing is marked again, and counts and pauses stay.
  claim identical(db.misses, (old db).misses) and identical(db.outcomes, (old db).outcomes)
  claim db.problems.differs_only_at((old db).problems, id)
  claim db.solutions.differs_only_at((old db).solutions, id)

  saved = full_problem(db, teacher, id)
  content = change.over(saved.content)
  if content.answer != saved.content.answer { check_answer(content.answer) }
  var answer_version = access.problem(db, teacher, id).answer_version
  if content.answer != saved.content.answer
      or content.also_accepted != saved.content.also_accepted {
    answer_version += 1
  }

  db.problems.put(id, content.problem(saved.family_id, answer_version))
  db.solutions.put(id, access.for_teachers(content.solution()))
  content
}

export mutation delete(teacher: Staff, edit db: State, seen: Seen<FullProblem>) {
  id = seen.value.id
  seen.check_unchanged(full_problem(db, teacher, id))
  if db.outcomes.count_under(id) > 0 or db.misses.count_under(id) > 0 {
    fail calls.invalid(
      "Students have worked on this problem, so it has to stay. You can hide it instead."
    )
  }

  for contest_id in db.contests.all().keys() {
    contest = access.contest(db, teacher, contest_id)
    if not contest.paper.has(id) { continue }
    if db.stage(contest_id) is :planned {
      fail calls.invalid("Take it off the paper for “{contest.title}” first.")
    }

    fail calls.invalid("It's on the fixed paper for “{contest.title}”, so it has to stay.")
  }

  db.problems.remove(id)
  db.solutions.remove(id)
}

fn Content.problem(self, family_id: Str, answer_version: Size) -> Problem {
  Problem {
    family_id,
    title: @title,
    statement: @statement,
    points: @points,
    is_posted: @is_posted,
    answer_version,
  }
}

fn Content.solution(self) -> Solution {
  Solution { answer: @answer, also_accepted: @also_accepted, working: @working }
}
