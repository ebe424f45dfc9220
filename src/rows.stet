// The rows that the server saves. A form shows the message that follows each `where`.
import time
import server/store

pub type UserName = Text
  where not it.is_blank() and it.char_count() <= 100, "Enter a name of up to 100 characters."

pub type Title = Text
  where not it.is_blank() and it.char_count() <= 80, "Enter from 1 to 80 characters."

pub type Topic = Text
  where not it.is_blank() and it.char_count() <= 30, "Enter a topic of up to 30 characters."

pub type Passage = Text
  where not it.is_blank() and it.char_count() <= 10_000, "Write from 1 to 10,000 characters."

pub type Answer = Text
  where not it.is_blank() and it.char_count() <= 100, "Enter an answer of up to 100 characters."

// An entrant clears their answer by leaving it blank.
pub type AnswerOrBlank = Text where it.char_count() <= 100, "Keep your answer to 100 characters."

pub type ClassName = Text where it.char_count() <= 30, "Keep the class to 30 characters."
pub type AnswerLines = Text where it.char_count() <= 1_000, "Keep these to 1,000 characters."
pub type Points = Int where 1 <= it <= 100, "Choose from 1 to 100 points."
pub type Minutes = Int where 1 <= it <= 300, "Choose from 1 to 300 minutes."

// ## What teachers write

// Someone who is disabled or has another role isn't a current student, though their work stays.
pub data Enrollment { is_current: Bool, class_name: ClassName = "" }

// Problems that are so alike that one solution gives the others away.
pub data Family { name: Title, topic: Topic }

pub data Problem {
  family_id: Text,
  title: Title,
  statement: Passage,
  points: Points,
  is_posted: Bool,
  answer_version: Size = 0,  // How often its answer or its other accepted answers have been edited.
}

pub data ProblemIndexes { family: store.Index<Text> }

pub ProblemIndexes is store.Indexes<Text, Problem> {
  fn add_keys(edit self, _id: Text, problem: Problem) { @family.add(problem.family_id) }
}

// The part of a problem that a student has to earn.
pub data Solution { answer: Answer, also_accepted: AnswerLines, working: Passage }

// `paper` has the ids of the chosen problems, in order.
pub data Contest {
  title: Title,
  date: time.Date?,
  entrant_ids: Set<Text> = Set(),
  paper: List<Text> = [],
}

pub type Stage = planned | running(ends_at: Moment) | ended | published | held_on_paper

// A contest is over when its time is up, whether or not that has been saved yet.
pub fn Stage.as_of(self, now: Moment) -> Stage {
  claim (result is :running(_)) == (self is :running(end) and now < end)
  claim result == self or (self is :running(_) and result is :ended)

  if self is :running(ends_at) and ends_at <= now { :ended } else { self }
}

// This is rounded up, so it's only 0 when the contest isn't running.
pub fn Stage.seconds_left(self, now: Moment) -> Int {
  if @as_of(now) is :running(ends_at) { (ends_at - now).micros().ceil_div(1_000_000) } else { 0 }
}

pub data StageIndexes { ends: store.Due }

pub StageIndexes is store.Indexes<Text, Stage> {
  fn add_keys(edit self, _id: Text, stage: Stage) {
    if stage is :running(ends_at) { @ends.add(ends_at) }
  }
}

// A problem as it was when its paper was fixed.
pub data FixedProblem { problem_id: Text, statement: Passage, points: Points }

// ## What students do

// A student's wrong answers to one problem. Only the latest few are kept, the oldest first.
pub data Misses {
  count: Size,
  latest: List<Text>,
  last_at: Moment,
  answer_version: Size = 0,        // What those in `latest` were marked against.
  before_change: List<Text> = [],  // These were marked against older answers, and may be right now.
}

// The points are those that the problem had when it was solved.
pub type Verdict = solved(answer: Answer, points: Points) | gave_up

// How a student finished with a problem.
pub data Outcome { verdict: Verdict, at: Moment }

pub fn Outcome.points(self) -> Int {
  claim (result == 0) == (@verdict is :gave_up)

  match @verdict {
    :solved(_, points) => points
    :gave_up => 0
  }
}

pub data OutcomeIndexes { student: store.Index<Text> }

pub OutcomeIndexes is store.Indexes<(Text, Text), Outcome> {
  fn add_keys(edit self, key: (Text, Text), _outcome: Outcome) { @student.add(key.1) }
}

// Says that a student is exposed to a family, by opening this problem's solution.
pub data Exposure { problem_id: Text }

// How someone who sat a contest did. `marks` says which answers were right, in the paper's order.
pub data Placing { marks: List<Bool>, score: Int, place: Int }

// A right answer at this position of a published contest's paper, which counts in practice too. The
// points are those that the problem had in practice at publishing.
pub data Credit { contest_id: Text, position: Int, answer: Answer, points: Points }

pub fn Credit.verdict(self) -> Verdict { :solved(@answer, @points) }
