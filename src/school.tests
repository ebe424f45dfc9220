// Takes generated steps on both the server and school_model.tests, and compares what they show.
import calls { Seen }
import server/scenarios { TestClient, kill, start, wait }
import ./helpers {
  add_contest, add_family, add_problem, answers, deletes, desk_of, edit_problem, gives_up,
  holds_on_paper, invited, look_at, moves, opens, publishes, saves, signed_in, sits, starts,
}
import ./main { play }
import ./roles { Role }
import ./school_model { Event, Group, Guess, Holding, Pupil, Puzzle, Ranked, School, Scored, Step }
import ./families
import ./problems
import ./regrouping
import ./contests
import ./papers
import ./planning
import ./results
import ./scores
import ./stages
import ./people

with scenarios

// The ids outlive what they name, so a later step tries a family or a problem that has gone.
data Site {
  admin: TestClient,
  pupils: List<(TestClient, Text)>,
  contest_ids: List<Text>,
  family_ids: Map<Group, Text> = Map(),
  problem_ids: Map<Puzzle, Text> = Map(),
  paused: Int = 0,  // The seconds to wait out after the last step.
}

fn Site.client(self, pupil: Pupil) -> TestClient { @pupils[Int(pupil)].0 }
fn Site.id_of(self, pupil: Pupil) -> Text { @pupils[Int(pupil)].1 }

fn Site.apply(edit self, step: Step) {
  admin = copy @admin
  match step {
    :miss(pupil, puzzle) => {
      is_right = answers(@client(pupil), @problem_ids[puzzle], "44")
      expect not is_right
      @paused = look_at(@client(pupil), @problem_ids[puzzle]).seconds_to_wait
    }
    :solve(pupil, puzzle) => {
      is_right = answers(@client(pupil), @problem_ids[puzzle], "45")
      expect is_right
    }
    :give_up(pupil, puzzle) => gives_up(@client(pupil), @problem_ids[puzzle])
    :open(pupil, puzzle) => opens(@client(pupil), @problem_ids[puzzle])
    :add_family(group) => @family_ids[group] = add_family(admin, group.name)
    :delete_family(group) => admin.send(Server.families.delete(@family_ids[group]))
    :add_problem(puzzle, group) =>
      @problem_ids[puzzle] = add_problem(admin, @family_ids[group], puzzle.name)
    :edit_problem(puzzle, is_posted) => edit_problem(admin, @problem_ids[puzzle], it => {
      it.points += 1
      it.is_posted = is_posted
    })
    :delete_problem(puzzle) => {
      seen = Seen.of(admin.send(Server.problems.one(@problem_ids[puzzle])))
      admin.send(Server.problems.delete(seen))
    }
    :move(puzzle, group) => moves(admin, @problem_ids[puzzle], @family_ids[group])
    :merge(group, target) => {
      seen = Seen.of(admin.send(Server.families.one(@family_ids[group])))
      admin.send(Server.regrouping.merge(seen, @family_ids[target]))
    }
    :set_role(pupil, status) =>
      admin.send(Server.people.set_role(@id_of(pupil), Role.from_name(status.name) else never))
    :set_disabled(pupil, is_disabled) => {
      admin.send(Server.people.set_disabled(@id_of(pupil), is_disabled))
      if not is_disabled { @pupils[Int(pupil)].0 = signed_in(pupil.name) }
    }
    :tick(event, pupil, is_ticked) =>
      admin.send(Server.contests.set_entered(@contest_ids[Int(event)], [@id_of(pupil)], is_ticked))
    :choose(event, puzzle, is_chosen) => admin.send(
      Server.papers.set_chosen(@contest_ids[Int(event)], @problem_ids[puzzle], is_chosen)
    )
    :hold(event, holding) => @hold(event, holding)
    :restart => {
      kill()
      start([])
    }
  }
}

fn Site.hold(edit self, event: Event, holding: Holding) {
  (admin, id) = (copy @admin, copy @contest_ids[Int(event)])
  match holding {
    :start => starts(admin, id)
    :record_on_paper => holds_on_paper(admin, id)
    :sit(pupil) => sits(@client(pupil), id)
    :save(pupil, position, guess) => saves(@client(pupil), id, position, guess.typed())
    :correct(position) => if admin.send(Server.planning.plan(id)).paper.get(position)
        is some(problem_id) {
      edit_problem(
        admin,
        problem_id,
        it => it.also_accepted = if it.also_accepted == "54" { "" } else { "54" },
      )
    }
    :end => admin.send(Server.stages.end(id))
    :outage => {
      kill()
      wait(20m)
      start([])
    }
    :publish => publishes(admin, id)
    :replace => {
      deletes(admin, id)
      @contest_ids[Int(event)] = add_contest(admin)
    }
  }
}

// A refusal has to be the route's own, and not a panic or a broken rule.
fn Site.accepts(edit self, step: Step) -> Bool {
  @apply(step) catch refusal {
    expect refusal.kind is :invalid | :forbidden | :not_found | :signed_out
    return false
  }

  true
}

fn Site.expect_teachers_see(self, school: School, event: Event) {
  (id, meet) = (@contest_ids[Int(event)], school.meets[Int(event)])
  plan = @admin.send(Server.planning.plan(id))
  expect plan.entrant_ids == school.entrants(event).map(pupil => @id_of(pupil))
  expect school.ranking(event) == plan.ranking.map(row => Ranked {
    place: row.place,
    family: row.family.details.name,
    problems: row.family.problems.map(it => it.title).sorted(),
    fresh: row.fresh,
    exposed: row.exposed.map(it => it.name),
    sat: row.sat.map(it => it.name),
    unlocked: row.unlocked.map(it => it.name),
  })

  chosen = @admin.send(Server.papers.one(id)).chosen
  expect chosen.map(it => (it.problem.id, it.exposed_count, it.sat_count))
    == meet.paper.map(puzzle => {
      (group, entrants) = (school.problems[puzzle].group, school.entrants(event))
      (
        @problem_ids[puzzle],
        entrants.count(pupil => school.seen_by[group].has(pupil)),
        entrants.count(pupil => school.has_sat(pupil, group)),
      )
    })

  if meet.phase is :running | :ended | :published {
    expect school.results(event) == @admin.send(Server.results.of_contest(id)).lines.map(it => {
      Scored {
        name: it.name,
        answers: it.answers,
        marks: it.marks,
        score: it.score,
        place: it.place,
      }
    })
  }

  standings = @admin.send(Server.scores.standings())
  expect standings.map(it => (it.name, it.points, it.solved)) == school.standings()
}

fn Site.expect_student_sees(self, school: School, pupil: Pupil, puzzle: Puzzle) {
  shown = look_at(@client(pupil), @problem_ids[puzzle]) catch refusal {
    expect refusal.kind is :forbidden | :not_found | :signed_out
    expect not school.can_see(pupil, puzzle)
    return
  }

  expect school.can_see(pupil, puzzle)
  expect shown.has_seen_family == school.seen_by[school.problems[puzzle].group].has(pupil)
  if school.opened.has((pupil, puzzle)) {
    expect shown.solution?.working == "The trick of {puzzle.name} is to halve."
  } else {
    expect shown.solution is none
  }
}

fn Site.expect_entrant_sees(self, school: School, pupil: Pupil, event: Event) {
  sight = school.sight(pupil, event)
  desk = desk_of(@client(pupil), @contest_ids[Int(event)]) catch refusal {
    expect refusal.kind is :forbidden | :not_found | :signed_out and sight is :nothing
    return
  }

  expect sight
    == if desk.paper is none {
      :title
    } else if desk.own_result is none {
      :paper
    } else {
      :own_result
    }

  paper = desk.paper else {
    expect desk.own_result is none
    return
  }

  meet = school.meets[Int(event)]
  own = school.results(event).first_where(it => it.name == pupil.name) else never
  expect paper.map(it => it.points) == meet.points
    and paper.map(it => Text(it.answer)) == own.answers
  if desk.own_result is some(shown) {
    expect shown.marks == own.marks and shown.score == own.score and shown.place == own.place
    expect shown.sat_count == meet.sat.size
    expect shown.practice_points == (meet.added.get(pupil) else 0)
  }
}

const first_steps: List<Step> = [
  :add_family(:ages), :add_family(:balls), :add_family(:coins),
  :add_problem(:first, :ages), :add_problem(:second, :ages),
  :add_problem(:third, :balls), :add_problem(:fourth, :coins),
  :tick(:spring, :ann, true), :tick(:spring, :bo, true), :tick(:spring, :cy, true),
]

fn expect_agreement(steps: [Step]) {
  play(() => {
    admin = signed_in("admin")
    pupils = Pupil.all.map(pupil => invited(pupil.name))
    var site = Site { admin, pupils, contest_ids: Event.all.map(_ => add_contest(admin)) }
    var school = School {}
    for step in first_steps {
      site.apply(step)
      school.apply(step)
    }

    for step in steps {
      // The model has room for only one problem with each title.
      if step is :add_problem(puzzle, _) and school.problems.has(puzzle) { continue }
      if step is :move(puzzle, group) and school.allows(step) {
        asking = Server.regrouping.newly_fresh(site.problem_ids[puzzle], site.family_ids[group])
        expect site.admin.send(asking).map(it => it.name) == school.warning(puzzle, group)
      }

      expect site.accepts(step) == school.allows(step)
      if school.allows(step) { school.apply(step) }
      pause = replace(edit site.paused, 0)
      wait(1s * pause)
      school.pass(pause)

      site.expect_teachers_see(school, :spring)
      if school.meets[Int(Event.autumn)] != school_model.Meet {} {
        site.expect_teachers_see(school, :autumn)
      }

      if step is :hold(event, _) {
        for pupil in Pupil.all { site.expect_entrant_sees(school, pupil, event) }
      }
    }

    for pupil in Pupil.all {
      for event in Event.all { site.expect_entrant_sees(school, pupil, event) }
      for puzzle in Puzzle.all { site.expect_student_sees(school, pupil, puzzle) }
    }
  })
}

// Single steps would seldom open a solution and then regroup it twice, so each round tries both.
type Regrouping = move(Puzzle, Group) | merge(Group, Group)

data Round {
  pupil: Pupil,
  puzzle: Puzzle,
  is_solved: Bool,
  regrouping: Regrouping,
  others: (Step, Step, Step),
}

type Rounds = List<Round> where it.size <= 8

fn Round.steps(self) -> List<Step> {
  finishing = if @is_solved { Step.solve(@pupil, @puzzle) } else { Step.give_up(@pupil, @puzzle) }
  regrouping = match @regrouping {
    :move(puzzle, group) => Step.move(puzzle, group)
    :merge(group, target) => Step.merge(group, target)
  }

  [finishing, @others.0, :open(@pupil, @puzzle), @others.1, regrouping, @others.2]
}

test "whatever is opened, regrouped or deleted, and whoever leaves, the ranking is right" (
  rounds: Rounds,
) {
  set_time_limit(5m)
  expect_agreement(rounds.flat_map(round => round.steps()))
}

test "exposure follows a move and two merges while its student is away, and not a reused name" {
  expect_agreement([
    :give_up(:ann, :first), :open(:ann, :first), :set_role(:ann, :waiting),
    :move(:first, :balls), :merge(:ages, :coins), :add_family(:ages), :move(:third, :ages),
    :set_role(:ann, :student), :set_disabled(:ann, true), :merge(:coins, :ages), :restart,
    :set_disabled(:ann, false),
  ])
}

// Single steps would seldom get a contest as far as its results, so each heat tries every stage.
data Heat {
  event: Event,
  paper: (Puzzle, Puzzle),
  is_printed: Bool,
  // None is for a pupil who stays away.
  guesses: ((Guess, Guess)?, (Guess, Guess)?, (Guess, Guess)?),
  ending: Ending,
  others: (Step, Step, Step, Step),
}

type Ending = by_teacher | by_outage | not_yet
type Heats = List<Heat> where it.size <= 3

fn Heat.steps(self) -> List<Step> {
  var steps: List<Step> = [
    :choose(@event, @paper.0, true),
    :choose(@event, @paper.1, true),
    :tick(@event, :ann, true),
    :tick(@event, :bo, true),
    @others.0,
    :hold(@event, if @is_printed and @ending is :not_yet { :record_on_paper } else { :start }),
    :tick(@event, :cy, true),
  ]
  for (pupil, guesses) in [
    (Pupil.ann, @guesses.0),
    (Pupil.bo, @guesses.1),
    (Pupil.cy, @guesses.2),
  ] {
    (first, second) = guesses else continue
    for holding in [Holding.sit(pupil), :save(pupil, 0, first), :save(pupil, 1, second)] {
      steps.push(:hold(@event, holding))
    }
  }

  ending: List<Holding> = match @ending {
    :by_teacher => [:end]
    :by_outage => [:outage, :outage]
    :not_yet => []
  }

  steps + [@others.1] + ending.map(it => Step.hold(@event, it)) + [
    :hold(@event, :correct(0)),
    @others.2,
    :hold(@event, :publish),
    :hold(@event, :correct(1)),
    @others.3,
  ]
}

test "however contests are held, sat and corrected, everyone sees what they should" (heats: Heats) {
  set_time_limit(5m)
  expect_agreement(heats.flat_map(heat => heat.steps()))
}

test "a sitting follows its problem through a move and a merge, while its student is away" {
  expect_agreement([
    :choose(:autumn, :first, true),
    :tick(:autumn, :ann, true),
    :tick(:autumn, :bo, true),
    :hold(:autumn, :start),
    :hold(:autumn, :sit(:ann)),
    :hold(:autumn, :save(:ann, 0, :disputed)),
    :set_role(:ann, :waiting),
    :move(:first, :balls),
    :hold(:autumn, :correct(0)),
    :hold(:autumn, :end),
    :hold(:autumn, :publish),
    :hold(:autumn, :correct(0)),
    :merge(:balls, :coins),
    :restart,
    :set_role(:ann, :student),
    :hold(:autumn, :replace),
  ])
}

test "points wait for a contest that overlaps, and the same problem doesn't earn twice" {
  sitting: List<Holding> = [:start, :sit(:ann), :save(:ann, 0, :right), :sit(:bo)]
  expect_agreement(
    [
      Step.choose(:autumn, :first, true), :choose(:spring, :first, true),
      :tick(:autumn, :ann, true), :tick(:autumn, :bo, true),
    ]
      + Event.all.flat_map(event => sitting.map(it => Step.hold(event, it)))
      + [
        Step.hold(:autumn, :end), :hold(:autumn, :publish), :edit_problem(:first, true), :restart,
        :hold(:spring, :save(:bo, 0, :right)), :hold(:spring, :outage), :hold(:spring, :outage),
        :hold(:spring, :publish), :open(:ann, :first),
      ]
  )
}
