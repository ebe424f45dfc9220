// One contest's right answers count in practice, told as a story. Each part follows on from the one
// before.
import server/scenarios { TestClient, kill, start }
import ./catalog
import ./helpers {
  add_family, add_problem_with_answer, answers, desk_of, edit_problem, id_of, invited, look_at,
  new_teacher, opens, planned_contest, publishes, result_lines, saves, signed_in, sits, solves,
  starts,
}
import ./main { play }
import ./planning
import ./records
import ./scores
import ./stages
import ./people

data Class {
  tess: TestClient,
  ann: TestClient,
  bo: TestClient,
  cy: TestClient,
  di: TestClient,
  party: Text,
  diagonals: Text,
  pie: Text,
  autumn: Text,
}

test "right answers count in practice from the moment that they're published" with scenarios {
  set_time_limit(2m)
  play(() => {
    var class = Class()
    class.autumn_is_sat()
    class.autumn_is_published()
    class.bo_practices()
    class.cy_comes_back()
    class.spring_is_ranked()
    class.later_edits_change_nothing()
  })
}

fn Class.new() -> Class {
  tess = new_teacher()
  students = ["ann", "bo", "cy", "di"].map(name => invited(name))
  [ann, bo, cy, di] = students.map(it => it.0) else never
  hands = add_family(tess, "Handshakes")
  party = add_problem_with_answer(tess, hands, "Party", 5, "45")
  diagonals = add_problem_with_answer(tess, hands, "Diagonals", 4, "90", is_posted: false)
  pie = add_problem_with_answer(tess, add_family(tess, "Halves"), "Pie", 3, "3/2")
  solves(ann, party)
  autumn = planned_contest(tess, "Autumn", students.map(it => it.1), [party, diagonals, pie])
  Class { tess, ann, bo, cy, di, party, diagonals, pie, autumn }
}

fn Class.standings(self) -> List<Text> {
  @tess.send(Server.scores.standings()).map(it => "{it.name} {it.points} from {it.solved}")
}

fn Class.added_for(self, who: TestClient) -> Int? {
  desk_of(who, @autumn).own_result?.practice_points
}

fn points_of(who: TestClient) -> Int { who.send(Server.catalog.mine()).score.points }

fn Class.sit(self, who: TestClient, typed: [Str]) {
  sits(who, @autumn)
  for position, answer in typed { saves(who, @autumn, position, answer) }
}

fn Class.autumn_is_sat(self) {
  starts(@tess, @autumn)
  @sit(@ann, ["45", "90", "1.5"])
  @sit(@bo, ["44", "90", "1 1/2"])
  @sit(@cy, ["45"])
  @tess.send(Server.stages.end(@autumn))
  expect @standings() == ["ann 5 from 1"]
  expect opens(@ann, @pie) fails e and e.kind is :forbidden
}

fn Class.autumn_is_published(self) {
  for guess in ["1", "2", "3"] { expect not answers(@bo, @pie, guess) }
  edit_problem(@tess, @pie, it => {
    it.also_accepted = "1 1/2"
    it.points = 10
  })

  @tess.send(Server.people.set_disabled(id_of(@tess, "cy"), true))
  expect look_at(@bo, @pie).seconds_to_wait > 50
  publishes(@tess, @autumn)
  expect result_lines(@tess, @autumn)
    == ["1. ann 12: 45✓|90✓|1.5✓", "2. bo 7: 44|90✓|1 1/2✓", "3. cy 5: 45✓||", "di absent"]
  expect @standings() == ["ann 15 from 2", "bo 10 from 1"]
  expect @added_for(@ann) == 10 and @added_for(@bo) == 10
}

fn Class.bo_practices(self) {
  expect look_at(@bo, @pie).progress == :solved(10)
  expect answers(@bo, @pie, "3/2") fails e and e.message == "You've already solved this problem."
  record = @tess.send(Server.records.of_student(id_of(@tess, "bo")))
  expect record.work.map(it => "{it.problem} {it.result} {it.miss_count}") == ["Pie Solved 3"]
  expect look_at(@bo, @party).progress is :untried
  solves(@bo, @party)
  expect points_of(@bo) == 15
}

fn Class.cy_comes_back(edit self) {
  @tess.send(Server.people.set_disabled(id_of(@tess, "cy"), false))
  @cy = signed_in("cy")
  expect points_of(@cy) == 5 and @added_for(@cy) == 5
  expect look_at(@cy, @party).progress == :solved(5) and look_at(@cy, @pie).progress is :untried
  expect points_of(@di) == 0
}

fn Class.halves_in(self, contest_id: Str) -> Text {
  ranking = @tess.send(Server.planning.plan(contest_id)).ranking
  row = ranking.first_where(it => it.family.details.name == "Halves") else never
  seen = row.exposed.map(it => it.name).join(" ")
  sat = row.sat.map(it => it.name).join(" ")
  unlocked = row.unlocked.map(it => it.name).join(" ")
  "{row.fresh} fresh, seen [{seen}], sat [{sat}], unlocked [{unlocked}]"
}

fn Class.spring_is_ranked(self) {
  spring = planned_contest(@tess, "Spring", ["ann", "bo"].map(name => id_of(@tess, name)), [])
  expect @halves_in(spring) == "2 fresh, seen [], sat [ann bo], unlocked [ann bo]"
  opens(@bo, @pie)
  expect look_at(@bo, @pie).solution?.answer == "3/2"
  expect @halves_in(spring) == "1 fresh, seen [bo], sat [ann], unlocked [ann]"
}

fn Class.later_edits_change_nothing(self) {
  edit_problem(@tess, @diagonals, it => it.is_posted = true)
  expect look_at(@ann, @diagonals).progress is :untried
  expect answers(@ann, @diagonals, "90") and points_of(@ann) == 19

  edit_problem(@tess, @pie, it => {
    it.answer = "2"
    it.points = 1
  })

  kill()
  start([])
  expect @standings() == ["ann 19 from 3", "bo 15 from 2", "cy 5 from 1"]
  expect @added_for(@ann) == 10
}
