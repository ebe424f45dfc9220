// Takes generated steps on both the server and school_model.tests, and compares what they show.
import calls { Seen }
import server/scenarios { TestClient, kill, start, wait }
import ./account { signed_in }
import ./helpers {
  add_contest, add_family, add_problem, answers, edit_problem, gives_up, look_at, moves, opens,
  solves,
}
import ./main { play }
import ./people { invited }
import ./roles { Role }
import ./school_model { Group, Pupil, Puzzle, Ranked, School, Step }
import ./families
import ./problems
import ./regrouping
import ./contests
import ./papers
import ./planning
import ./scores

with scenarios

// The ids outlive what they name, so a later step tries a family or a problem that has gone.
data Site {
  admin: TestClient,
  pupils: List<(TestClient, Text)>,
  contest_id: Text,
  family_ids: Map<Group, Text> = Map(),
  problem_ids: Map<Puzzle, Text> = Map(),
}

fn Site.client(self, pupil: Pupil) -> TestClient { @pupils[Int(pupil)].0 }
fn Site.id_of(self, pupil: Pupil) -> Text { @pupils[Int(pupil)].1 }

fn Site.apply(edit self, step: Step) {
  admin = copy @admin
  match step {
    :miss(pupil, puzzle) => {
      is_right = answers(@client(pupil), @problem_ids[puzzle], "44")
      expect not is_right
      wait(1s * look_at(@client(pupil), @problem_ids[puzzle]).seconds_to_wait)
    }
    :solve(pupil, puzzle) => {
      is_right = answers(@client(pupil), @problem_ids[puzzle], "45")
      expect is_right
    }
    :give_up(pupil, puzzle) => gives_up(@client(pupil), @problem_ids[puzzle])
    :open(pupil, puzzle) => opens(@client(pupil), @problem_ids[puzzle])
    :add_family(group) => @family_ids[group] = add_family(admin, group.name)
    :delete_family(group) => admin.send(Server.families.delete(@family_ids[group]))
    :add_problem(puzzle, group) =>
      @problem_ids[puzzle] = add_problem(admin, @family_ids[group], puzzle.name)
    :edit_problem(puzzle, is_posted) => edit_problem(admin, @problem_ids[puzzle], it => {
      it.points += 1
      it.is_posted = is_posted
    })
    :delete_problem(puzzle) => {
      seen = Seen.of(admin.send(Server.problems.one(@problem_ids[puzzle])))
      admin.send(Server.problems.delete(seen))
    }
    :move(puzzle, group) => moves(admin, @problem_ids[puzzle], @family_ids[group])
    :merge(group, target) => {
      seen = Seen.of(admin.send(Server.families.one(@family_ids[group])))
      admin.send(Server.regrouping.merge(seen, @family_ids[target]))
    }
    :set_role(pupil, status) =>
      admin.send(Server.people.set_role(@id_of(pupil), Role.from_name(status.name) else never))
    :set_disabled(pupil, is_disabled) => {
      admin.send(Server.people.set_disabled(@id_of(pupil), is_disabled))
      if not is_disabled { @pupils[Int(pupil)].0 = signed_in(pupil.name) }
    }
    :tick(pupil, is_ticked) =>
      admin.send(Server.contests.set_entered(@contest_id, [@id_of(pupil)], is_ticked))
    :choose(puzzle, is_chosen) =>
      admin.send(Server.papers.set_chosen(@contest_id, @problem_ids[puzzle], is_chosen))
    :restart => {
      kill()
      start([])
    }
  }
}

// A refusal has to be the route's own, and not a panic or a broken rule.
fn Site.accepts(edit self, step: Step) -> Bool {
  @apply(step) catch refusal {
    expect refusal.kind is :invalid | :forbidden | :not_found | :signed_out
    return false
  }

  true
}

fn Site.expect_teachers_see(self, school: School) {
  plan = @admin.send(Server.planning.plan(@contest_id))
  expect plan.entrant_ids == school.entrants().map(pupil => @id_of(pupil))
  expect school.ranking() == plan.ranking.map(row => Ranked {
    place: row.place,
    family: row.family.details.name,
    problems: row.family.problems.map(it => it.title).sorted(),
    fresh: row.fresh,
    exposed: row.exposed.map(it => it.name),
    unlocked: row.unlocked.map(it => it.name),
  })

  chosen = @admin.send(Server.papers.one(@contest_id)).chosen
  expect chosen.map(it => (it.problem.id, it.exposed_count)) == school.paper.map(puzzle => {
    seen_by = school.seen_by[school.problems[puzzle].group]
    (@problem_ids[puzzle], school.entrants().count(pupil => seen_by.has(pupil)))
  })

  standings = @admin.send(Server.scores.standings())
  expect standings.map(it => (it.name, it.points, it.solved)) == school.standings()
}

fn Site.expect_student_sees(self, school: School, pupil: Pupil, puzzle: Puzzle) {
  shown = look_at(@client(pupil), @problem_ids[puzzle]) catch refusal {
    expect refusal.kind is :forbidden | :not_found | :signed_out
    expect not school.can_see(pupil, puzzle)
    return
  }

  expect school.can_see(pupil, puzzle)
  expect shown.has_seen_family == school.seen_by[school.problems[puzzle].group].has(pupil)
  if school.opened.has((pupil, puzzle)) {
    expect shown.solution?.working == "The trick of {puzzle.name} is to halve."
  } else {
    expect shown.solution is none
  }
}

const first_steps: List<Step> = [
  :add_family(:ages), :add_family(:balls), :add_family(:coins),
  :add_problem(:first, :ages), :add_problem(:second, :ages),
  :add_problem(:third, :balls), :add_problem(:fourth, :coins),
  :tick(:ann, true), :tick(:bo, true), :tick(:cy, true),
]

fn expect_agreement(steps: [Step]) {
  play(() => {
    admin = signed_in("admin")
    pupils = Pupil.all.map(pupil => invited(pupil.name))
    var site = Site { admin, pupils, contest_id: add_contest(admin) }, school = School {}
    for step in first_steps {
      site.apply(step)
      school.apply(step)
    }

    for step in steps {
      // The model has room for only one problem with each title.
      if step is :add_problem(puzzle, _) and school.problems.has(puzzle) { continue }
      if step is :move(puzzle, group) and school.allows(step) {
        asking = Server.regrouping.newly_fresh(site.problem_ids[puzzle], site.family_ids[group])
        expect site.admin.send(asking).map(it => it.name) == school.warning(puzzle, group)
      }

      expect site.accepts(step) == school.allows(step)
      if school.allows(step) { school.apply(step) }
      site.expect_teachers_see(school)
    }

    for pupil in Pupil.all {
      for puzzle in Puzzle.all { site.expect_student_sees(school, pupil, puzzle) }
    }
  })
}

// Single steps would seldom open a solution and then regroup it twice, so each round tries both.
type Regrouping = move(Puzzle, Group) | merge(Group, Group)

data Round {
  pupil: Pupil,
  puzzle: Puzzle,
  is_solved: Bool,
  regrouping: Regrouping,
  others: (Step, Step, Step),
}

type Rounds = List<Round> where it.size <= 8

fn Round.steps(self) -> List<Step> {
  finishing = if @is_solved { Step.solve(@pupil, @puzzle) } else { Step.give_up(@pupil, @puzzle) }
  regrouping = match @regrouping {
    :move(puzzle, group) => Step.move(puzzle, group)
    :merge(group, target) => Step.merge(group, target)
  }

  [finishing, @others.0, :open(@pupil, @puzzle), @others.1, regrouping, @others.2]
}

test "whatever is opened, regrouped or deleted, and whoever leaves, the ranking is right" (
  rounds: Rounds,
) {
  set_time_limit(5m)
  expect_agreement(rounds.flat_map(round => round.steps()))
}

test "exposure follows a move and two merges while its student is away, and not a reused name" {
  expect_agreement([
    :give_up(:ann, :first), :open(:ann, :first), :set_role(:ann, :waiting),
    :move(:first, :balls), :merge(:ages, :coins), :add_family(:ages), :move(:third, :ages),
    :set_role(:ann, :student), :set_disabled(:ann, true), :merge(:coins, :ages), :restart,
    :set_disabled(:ann, false),
  ])
}
