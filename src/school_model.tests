// A slow, plain version of the rules in SPEC.md and NOTES.md, which shares no code with the server.
// school.tests compares the two.

// With so few of each, random steps often meet. Each name is also a title, and they're in order.
pub type Pupil = ann | bo | cy
pub type Group = ages | balls | coins
pub type Puzzle = first | second | third | fourth

pub type Event = autumn | spring

pub type Status = student | waiting | teacher

pub type Step =
  | miss(Pupil, Puzzle)
  | solve(Pupil, Puzzle)
  | give_up(Pupil, Puzzle)
  | open(Pupil, Puzzle)
  | add_family(Group)
  | delete_family(Group)
  | add_problem(Puzzle, Group)
  | edit_problem(Puzzle, is_posted: Bool)  // This also raises its points by 1.
  | delete_problem(Puzzle)
  | move(Puzzle, Group)
  | merge(Group, Group)
  | set_role(Pupil, Status)
  | set_disabled(Pupil, Bool)
  | tick(Event, Pupil, Bool)
  | choose(Event, Puzzle, Bool)
  | hold(Event, Holding)
  | restart

// Every answer is 45. Once a problem has been corrected, 54 is accepted too, until it's next
// corrected.
pub type Guess = right | disputed | blank

pub type Holding =
  | start  // for 30 minutes
  | record_on_paper
  | sit(Pupil)
  | save(Pupil, position: Position, Guess)
  | correct(position: Position)
  | end
  | outage  // The server is down for 20 minutes.
  | publish
  | replace  // This deletes the contest, and plans a new one.

pub type Position = Int where 0 <= it <= 1

pub type Phase = planned | running | ended | published | held_on_paper

pub data Meet {
  phase: Phase = :planned,
  seconds_left: Int = 0,
  ticked: Set<Pupil> = Set(),
  paper: List<Puzzle> = [],
  points: List<Int> = [],
  sat: Set<Pupil> = Set(),
  guesses: Map<(Pupil, Int), Guess> = Map(),
  lenient_when_published: Set<Puzzle> = Set(),
  added: Map<Pupil, Int> = Map(),  // in practice
}

pub data Person { status: Status = :student, is_disabled: Bool = false, has_taught: Bool = false }

pub data Posting { group: Group, points: Int = 5, is_posted: Bool = true }

pub data Owed { event: Event, pupil: Pupil, puzzle: Puzzle, points: Int }

pub data School {
  people: List<Person> = List.filled(3, Person {}),
  seen_by: Map<Group, Set<Pupil>> = Map(),  // It has each family that exists.
  problems: Map<Puzzle, Posting> = Map(),
  tried: Set<Puzzle> = Set(),
  earned: Map<(Pupil, Puzzle), Int> = Map(),  // Giving up earns 0.
  owed: List<Owed> = [],  // Right answers in published contests, the earliest first.
  opened: Set<(Pupil, Puzzle)> = Set(),
  lenient: Set<Puzzle> = Set(),  // These accept 54.
  meets: List<Meet> = List.filled(2, Meet {}),
}

pub fn School.is_current(self, pupil: Pupil) -> Bool {
  @people[Int(pupil)].status is :student and not @people[Int(pupil)].is_disabled
}

pub fn School.can_see(self, pupil: Pupil, puzzle: Puzzle) -> Bool {
  @is_current(pupil) and not @is_busy(pupil) and @problems.get(puzzle)?.is_posted == true
}

fn School.is_busy(self, pupil: Pupil) -> Bool {
  @meets.any(meet => meet.phase is :running and meet.ticked.has(pupil))
}

pub fn School.entrants(self, event: Event) -> List<Pupil> {
  Pupil.all.filter(pupil => @is_current(pupil) and @meets[Int(event)].ticked.has(pupil))
}

pub fn School.has_sat(self, pupil: Pupil, group: Group) -> Bool {
  @meets.any(meet => meet.sat.has(pupil) and meet.paper.any(it => @problems[it].group == group))
}

pub fn School.puzzles_in(self, group: Group) -> List<Puzzle> {
  Puzzle.all.filter(puzzle => @problems.get(puzzle)?.group == group)
}

pub fn School.allows(self, step: Step) -> Bool {
  match step {
    :miss(pupil, puzzle) | :solve(pupil, puzzle) | :give_up(pupil, puzzle) =>
      @can_see(pupil, puzzle) and not @earned.has((pupil, puzzle))
    :open(pupil, puzzle) => @can_see(pupil, puzzle) and @earned.has((pupil, puzzle))
    :add_family(group) => not @seen_by.has(group)
    :delete_family(group) => @puzzles_in(group).is_empty()
    :add_problem(_, group) => @seen_by.has(group)
    :edit_problem(puzzle, _) => @problems.has(puzzle)
    :choose(event, puzzle, _) => @problems.has(puzzle) and @meets[Int(event)].phase is :planned
    :delete_problem(puzzle) => @problems.has(puzzle)
      and not @tried.has(puzzle)
      and not @meets.any(it => it.paper.has(puzzle))
    :move(puzzle, group) => @problems.has(puzzle) and @seen_by.has(group)
    :merge(group, target) => group != target and @seen_by.has(group) and @seen_by.has(target)
    :tick(event, pupil, true) =>
      @is_current(pupil) and @meets[Int(event)].phase is :planned | :running
    :tick(event, _, false) => @meets[Int(event)].phase is :planned
    :hold(event, holding) => @allows_holding(event, holding)
    :set_role(pupil, status) => status is not :student or not @people[Int(pupil)].has_taught
    :set_disabled(_, _) | :restart => true
  }
}

fn School.allows_holding(self, event: Event, holding: Holding) -> Bool {
  meet = @meets[Int(event)]
  match holding {
    :start | :record_on_paper =>
      meet.phase is :planned and not meet.paper.is_empty() and not @entrants(event).is_empty()
    :sit(pupil) => meet.phase is :running and @entrants(event).has(pupil)
    :save(pupil, position, _) => meet.phase is :running
      and @is_current(pupil)
      and meet.sat.has(pupil)
      and position < meet.paper.size
    :end => meet.phase is :running
    :publish => meet.phase is :ended
    :replace => meet.sat.is_empty()
    :correct(_) | :outage => true
  }
}

// Takes a step that's allowed.
pub fn School.apply(edit self, step: Step) {
  match step {
    :miss(_, puzzle) => _ = @tried.add(puzzle)
    :solve(pupil, puzzle) => @finish(pupil, puzzle, @problems[puzzle].points)
    :give_up(pupil, puzzle) => @finish(pupil, puzzle, 0)
    :open(pupil, puzzle) => {
      _ = @opened.add((pupil, puzzle))
      @expose(pupil, @problems[puzzle].group)
    }
    :add_family(group) => @seen_by[group] = Set()
    :delete_family(group) => _ = @seen_by.swap_remove(group)
    :add_problem(puzzle, group) => @problems[puzzle] = Posting { group }
    :edit_problem(puzzle, is_posted) => {
      @problems[puzzle].points += 1
      @problems[puzzle].is_posted = is_posted
    }
    :delete_problem(puzzle) => {
      _ = @problems.swap_remove(puzzle)
      _ = @lenient.swap_remove(puzzle)
    }
    :move(puzzle, group) => @move(puzzle, group)
    :merge(group, target) => {
      for puzzle in @puzzles_in(group) { @problems[puzzle].group = target }
      for pupil in @seen_by.swap_remove(group) else Set() { @expose(pupil, target) }
    }
    :set_role(pupil, status) => {
      @people[Int(pupil)].status = status
      if status is :teacher { @people[Int(pupil)].has_taught = true }
    }
    :set_disabled(pupil, is_disabled) => @people[Int(pupil)].is_disabled = is_disabled
    :tick(event, pupil, true) => _ = @meets[Int(event)].ticked.add(pupil)
    :tick(event, pupil, false) => _ = @meets[Int(event)].ticked.swap_remove(pupil)
    :choose(event, puzzle, true) => if not @meets[Int(event)].paper.has(puzzle) {
      @meets[Int(event)].paper.push(puzzle)
    }
    :choose(event, puzzle, false) => @meets[Int(event)].paper.retain(other => other != puzzle)
    :hold(event, holding) => @hold(event, holding)
    :restart => {}
  }
}

fn School.hold(edit self, event: Event, holding: Holding) {
  var meet = copy @meets[Int(event)]
  if holding is :start | :record_on_paper {
    meet.points = meet.paper.map(it => @problems[it].points)
  }

  match holding {
    :start => (meet.phase, meet.seconds_left) = (:running, 30 * 60)
    :record_on_paper => {
      meet.phase = :held_on_paper
      meet.ticked = Set.of(@entrants(event))
      meet.sat = meet.ticked
    }
    :sit(pupil) => _ = meet.sat.add(pupil)
    :save(pupil, position, guess) => meet.guesses[(pupil, position)] = guess
    :correct(position) => if meet.paper.get(position) is some(puzzle) {
      if not @lenient.swap_remove(puzzle) { _ = @lenient.add(puzzle) }
    }
    :end => meet.phase = :ended
    :outage => return @pass(20 * 60)
    :publish => {
      (meet.phase, meet.lenient_when_published) = (:published, copy @lenient)
      for pupil in meet.sat { @count_in_practice(event, pupil) }
    }
    :replace => meet = Meet {}
  }

  @meets[Int(event)] = meet
}

fn School.count_in_practice(edit self, event: Event, pupil: Pupil) {
  meet = copy @meets[Int(event)]
  for i, puzzle in meet.paper {
    guess = meet.guesses.get((pupil, i)) else :blank
    is_right = guess is :right or (guess is :disputed and @lenient.has(puzzle))
    if is_right and @problems[puzzle].is_posted {
      @owed.push(Owed { event, pupil, puzzle, points: @problems[puzzle].points })
    }
  }
}

// This follows every step, even if no time passes.
pub fn School.pass(edit self, seconds: Int) {
  for edit meet in @meets {
    meet.seconds_left -= seconds
    if meet.phase is :running and meet.seconds_left <= 0 { meet.phase = :ended }
  }

  for owed in copy @owed {
    Owed { event, pupil, puzzle, points } = owed
    if @is_busy(pupil) or @earned.has((pupil, puzzle)) { continue }
    @finish(pupil, puzzle, points)
    @meets[Int(event)].added.get_or_insert(pupil, 0) += points
  }
}

fn School.finish(edit self, pupil: Pupil, puzzle: Puzzle, points: Int) {
  _ = @tried.add(puzzle)
  @earned[(pupil, puzzle)] = points
}

fn School.expose(edit self, pupil: Pupil, group: Group) { _ = @seen_by[group].add(pupil) }

fn School.move(edit self, puzzle: Puzzle, group: Group) {
  @problems[puzzle].group = group
  for pupil in Pupil.all {
    if @opened.has((pupil, puzzle)) { @expose(pupil, group) }
  }
}

// Those who are exposed to the old family, and still wouldn't be to the new one after the move.
pub fn School.warning(self, puzzle: Puzzle, group: Group) -> List<Text> {
  var moved = copy self
  moved.move(puzzle, group)
  names(Pupil.all.filter(pupil => {
    @is_current(pupil)
      and @seen_by[@problems[puzzle].group].has(pupil)
      and not moved.seen_by[group].has(pupil)
  }))
}

pub data Ranked {
  place: Int,
  family: Text,
  problems: List<Text>,
  fresh: Int,
  exposed: List<Text>,
  sat: List<Text>,
  unlocked: List<Text>,
}

pub fn School.ranking(self, event: Event) -> List<Ranked> {
  var rows = List<Ranked>()
  for group, seen_by in @seen_by {
    puzzles = @puzzles_in(group)
    if puzzles.is_empty() { continue }
    fresh = @entrants(event).filter(pupil => not seen_by.has(pupil))
    rows.push(Ranked {
      place: 0,
      family: group.name,
      problems: puzzles.map(puzzle => Text(puzzle.name)).sorted(),
      fresh: fresh.size,
      exposed: names(@entrants(event).filter(pupil => seen_by.has(pupil))),
      sat: names(fresh.filter(pupil => @has_sat(pupil, group))),
      unlocked: names(fresh.filter(pupil => puzzles.any(puzzle => @earned.has((pupil, puzzle))))),
    })
  }

  rows.sort_by(row => (-row.fresh, row.sat.size, row.unlocked.size, row.family[..]))
  for i in 0..rows.size {
    rows[i].place = if i > 0 and rows[i].fresh == rows[i - 1].fresh {
      rows[i - 1].place
    } else {
      i + 1
    }
  }

  rows
}

fn names(pupils: [Pupil]) -> List<Text> { pupils.map(pupil => Text(pupil.name)) }

// Each has a name, the points and the number solved.
pub fn School.standings(self) -> List<(Text, Int, Int)> {
  var rows = List<(Text, Int, Int)>()
  for pupil in Pupil.all {
    won = Puzzle.all.map(puzzle => @earned.get((pupil, puzzle)) else 0).filter(points => points > 0)
    if @is_current(pupil) and not won.is_empty() { rows.push((pupil.name, won.sum(), won.size)) }
  }

  rows.sorted_by(row => -row.1)
}

pub table Guess.typed(self) -> Str {
  :right    => "45"
  :disputed => "54"
  :blank    => ""
}

pub data Scored { name: Text, answers: List<Text>, marks: List<Bool>, score: Int?, place: Int? }

// This is empty for a contest that has no results.
pub fn School.results(self, event: Event) -> List<Scored> {
  meet = @meets[Int(event)]
  if meet.phase is :planned | :held_on_paper { return [] }
  lenient = if meet.phase is :published { meet.lenient_when_published } else { @lenient }
  var rows = List<Scored>()
  for pupil in Pupil.all.filter(it => meet.sat.has(it)) {
    var answers = List<Text>(), marks = List<Bool>(), score = 0
    for i, puzzle in meet.paper {
      guess = meet.guesses.get((pupil, i)) else :blank
      answers.push(guess.typed())
      marks.push(guess is :right or (guess is :disputed and lenient.has(puzzle)))
      if marks[i] { score += meet.points[i] }
    }

    rows.push(Scored { name: pupil.name, answers, marks, score, place: none })
  }

  rows.sort_by(row => -(row.score else 0))
  for i in 0..rows.size {
    rows[i].place = if i > 0 and rows[i].score == rows[i - 1].score {
      rows[i - 1].place
    } else {
      i + 1
    }
  }

  for pupil in @entrants(event).filter(it => not meet.sat.has(it)) {
    rows.push(Scored { name: pupil.name, answers: [], marks: [], score: none, place: none })
  }

  rows
}

pub type Sight = nothing | title | paper | own_result

pub fn School.sight(self, pupil: Pupil, event: Event) -> Sight {
  meet = @meets[Int(event)]
  if meet.phase is :planned | :held_on_paper or not @entrants(event).has(pupil) { return :nothing }
  if not meet.sat.has(pupil) { return :title }
  if meet.phase is :running { return :paper }
  if @is_busy(pupil) { return :title }
  if meet.phase is :published { :own_result } else { :paper }
}
