// A slow, plain version of the rules in SPEC.md and NOTES.md, which shares no code with the server.
// school.tests compares the two.

// With so few of each, random steps often meet. Each name is also a title, and they're in order.
pub type Pupil = ann | bo | cy
pub type Group = ages | balls | coins
pub type Puzzle = first | second | third | fourth

pub type Status = student | waiting | teacher

pub type Step =
  | miss(Pupil, Puzzle)
  | solve(Pupil, Puzzle)
  | give_up(Pupil, Puzzle)
  | open(Pupil, Puzzle)
  | add_family(Group)
  | delete_family(Group)
  | add_problem(Puzzle, Group)
  | edit_problem(Puzzle, is_posted: Bool)  // This also raises its points by 1.
  | delete_problem(Puzzle)
  | move(Puzzle, Group)
  | merge(Group, Group)
  | set_role(Pupil, Status)
  | set_disabled(Pupil, Bool)
  | tick(Pupil, Bool)
  | choose(Puzzle, Bool)
  | restart

pub data Person {
  status: Status = :student,
  is_disabled: Bool = false,
  is_ticked: Bool = false,
  has_taught: Bool = false,
}

pub data Posting { group: Group, points: Int = 5, is_posted: Bool = true }

pub data School {
  people: List<Person> = List.filled(3, Person {}),
  seen_by: Map<Group, Set<Pupil>> = Map(),  // It has each family that exists.
  problems: Map<Puzzle, Posting> = Map(),
  tried: Set<Puzzle> = Set(),
  earned: Map<(Pupil, Puzzle), Int> = Map(),  // Giving up earns 0.
  opened: Set<(Pupil, Puzzle)> = Set(),
  paper: List<Puzzle> = [],
}

pub fn School.is_current(self, pupil: Pupil) -> Bool {
  @people[Int(pupil)].status is :student and not @people[Int(pupil)].is_disabled
}

pub fn School.can_see(self, pupil: Pupil, puzzle: Puzzle) -> Bool {
  @is_current(pupil) and @problems.get(puzzle)?.is_posted == true
}

pub fn School.entrants(self) -> List<Pupil> {
  Pupil.all.filter(pupil => @is_current(pupil) and @people[Int(pupil)].is_ticked)
}

pub fn School.puzzles_in(self, group: Group) -> List<Puzzle> {
  Puzzle.all.filter(puzzle => @problems.get(puzzle)?.group == group)
}

pub fn School.allows(self, step: Step) -> Bool {
  match step {
    :miss(pupil, puzzle) | :solve(pupil, puzzle) | :give_up(pupil, puzzle) =>
      @can_see(pupil, puzzle) and not @earned.has((pupil, puzzle))
    :open(pupil, puzzle) => @can_see(pupil, puzzle) and @earned.has((pupil, puzzle))
    :add_family(group) => not @seen_by.has(group)
    :delete_family(group) => @puzzles_in(group).is_empty()
    :add_problem(_, group) => @seen_by.has(group)
    :edit_problem(puzzle, _) | :choose(puzzle, _) => @problems.has(puzzle)
    :delete_problem(puzzle) =>
      @problems.has(puzzle) and not @tried.has(puzzle) and not @paper.has(puzzle)
    :move(puzzle, group) => @problems.has(puzzle) and @seen_by.has(group)
    :merge(group, target) => group != target and @seen_by.has(group) and @seen_by.has(target)
    :tick(pupil, is_ticked) => @is_current(pupil) or not is_ticked
    :set_role(pupil, status) => status is not :student or not @people[Int(pupil)].has_taught
    :set_disabled(_, _) | :restart => true
  }
}

// Takes a step that's allowed.
pub fn School.apply(edit self, step: Step) {
  match step {
    :miss(_, puzzle) => _ = @tried.add(puzzle)
    :solve(pupil, puzzle) => @finish(pupil, puzzle, @problems[puzzle].points)
    :give_up(pupil, puzzle) => @finish(pupil, puzzle, 0)
    :open(pupil, puzzle) => {
      _ = @opened.add((pupil, puzzle))
      @expose(pupil, @problems[puzzle].group)
    }
    :add_family(group) => @seen_by[group] = Set()
    :delete_family(group) => _ = @seen_by.swap_remove(group)
    :add_problem(puzzle, group) => @problems[puzzle] = Posting { group }
    :edit_problem(puzzle, is_posted) => {
      @problems[puzzle].points += 1
      @problems[puzzle].is_posted = is_posted
    }
    :delete_problem(puzzle) => _ = @problems.swap_remove(puzzle)
    :move(puzzle, group) => @move(puzzle, group)
    :merge(group, target) => {
      for puzzle in @puzzles_in(group) { @problems[puzzle].group = target }
      for pupil in @seen_by.swap_remove(group) else Set() { @expose(pupil, target) }
    }
    :set_role(pupil, status) => {
      @people[Int(pupil)].status = status
      if status is :teacher { @people[Int(pupil)].has_taught = true }
    }
    :set_disabled(pupil, is_disabled) => @people[Int(pupil)].is_disabled = is_disabled
    :tick(pupil, is_ticked) => @people[Int(pupil)].is_ticked = is_ticked
    :choose(puzzle, true) => if not @paper.has(puzzle) { @paper.push(puzzle) }
    :choose(puzzle, false) => @paper.retain(other => other != puzzle)
    :restart => {}
  }
}

fn School.finish(edit self, pupil: Pupil, puzzle: Puzzle, points: Int) {
  _ = @tried.add(puzzle)
  @earned[(pupil, puzzle)] = points
}

fn School.expose(edit self, pupil: Pupil, group: Group) { _ = @seen_by[group].add(pupil) }

fn School.move(edit self, puzzle: Puzzle, group: Group) {
  @problems[puzzle].group = group
  for pupil in Pupil.all {
    if @opened.has((pupil, puzzle)) { @expose(pupil, group) }
  }
}

// Those who are exposed to the old family, and still wouldn't be to the new one after the move.
pub fn School.warning(self, puzzle: Puzzle, group: Group) -> List<Text> {
  var moved = copy self
  moved.move(puzzle, group)
  names(Pupil.all.filter(pupil => {
    @is_current(pupil)
      and @seen_by[@problems[puzzle].group].has(pupil)
      and not moved.seen_by[group].has(pupil)
  }))
}

pub data Ranked {
  place: Int,
  family: Text,
  problems: List<Text>,
  fresh: Int,
  exposed: List<Text>,
  unlocked: List<Text>,
}

pub fn School.ranking(self) -> List<Ranked> {
  var rows = List<Ranked>()
  for group, seen_by in @seen_by {
    puzzles = @puzzles_in(group)
    if puzzles.is_empty() { continue }
    fresh = @entrants().filter(pupil => not seen_by.has(pupil))
    rows.push(Ranked {
      place: 0,
      family: group.name,
      problems: puzzles.map(puzzle => Text(puzzle.name)).sorted(),
      fresh: fresh.size,
      exposed: names(@entrants().filter(pupil => seen_by.has(pupil))),
      unlocked: names(fresh.filter(pupil => puzzles.any(puzzle => @earned.has((pupil, puzzle))))),
    })
  }

  rows.sort_by(row => (-row.fresh, row.unlocked.size, row.family[..]))
  for i in 0..rows.size {
    rows[i].place = if i > 0 and rows[i].fresh == rows[i - 1].fresh {
      rows[i - 1].place
    } else {
      i + 1
    }
  }

  rows
}

fn names(pupils: [Pupil]) -> List<Text> { pupils.map(pupil => Text(pupil.name)) }

// Each has a name, the points and the number solved.
pub fn School.standings(self) -> List<(Text, Int, Int)> {
  var rows = List<(Text, Int, Int)>()
  for pupil in Pupil.all {
    won = Puzzle.all.map(puzzle => @earned.get((pupil, puzzle)) else 0).filter(points => points > 0)
    if @is_current(pupil) and not won.is_empty() { rows.push((pupil.name, won.sum(), won.size)) }
  }

  rows.sorted_by(row => -row.1)
}
