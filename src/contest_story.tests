// A term's contests, told as one story. Each part follows on from the one before.
import calls { Edit }
import server/scenarios { TestClient, kill, start, wait }
import ./catalog
import ./contests
import ./helpers {
  add_family, add_problem_with_answer, answers, contents_of, deletes, desk_of, edit_problem,
  holds_on_paper, id_of, invited, look_at, moves, new_teacher, opens, planned_contest, publishes,
  result_lines, saved_answers, saves, signed_in, sits, solves, starts,
}
import ./main { play }
import ./papers
import ./planning
import ./practice
import ./rows { AnswerOrBlank }
import ./scores
import ./sitting { OwnResult }
import ./stages
import ./people

data Term {
  tess: TestClient,
  ann: TestClient,
  bo: TestClient,
  cy: TestClient,
  di: TestClient,
  ed: TestClient,
  trees: Text,
  party: Text,
  diagonals: Text,
  pie: Text,
  bridges: Text,
  autumn: Text = "",
  spring: Text = "",
}

test "contests are held, marked and published, and the next ranking remembers them" with scenarios {
  set_time_limit(2m)
  play(() => {
    var term = Term()
    term.autumn_starts()
    term.practice_is_closed_and_the_paper_fixed()
    term.time_runs_out_while_the_server_is_down()
    term.results_are_corrected_and_published()
    term.spring_is_ranked()
    term.winter_is_held_on_paper()
    term.spring_ends_unopened()
  })
}

fn Term.new() -> Term {
  tess = new_teacher()
  [ann, bo, cy, di, ed] = ["ann", "bo", "cy", "di", "ed"].map(name => invited(name).0) else never
  [hands, halves, trees] =
    ["Handshakes", "Halves", "Trees"].map(it => add_family(tess, it)) else never
  var term = Term {
    tess,
    ann,
    bo,
    cy,
    di,
    ed,
    trees,
    party: add_problem_with_answer(tess, hands, "Party", 5, "45"),
    diagonals: add_problem_with_answer(tess, hands, "Diagonals", 4, "90", is_posted: false),
    pie: add_problem_with_answer(tess, halves, "Pie", 3, "3/2"),
    bridges: add_problem_with_answer(tess, trees, "Bridges", 2, "7"),
  }

  solves(ann, term.party)
  opens(ann, term.party)
  term.autumn =
    planned_contest(tess, "Autumn", term.ids(["ann", "bo", "cy", "di"]), [term.diagonals, term.pie])
  term
}

fn Term.ids(self, names: [Str]) -> List<Text> { names.map(name => id_of(@tess, name)) }

fn Term.expect_paper_as_it_started(self) {
  expect (desk_of(@ann, @autumn).paper else []).map(it => "{it.statement} {it.points}")
    == ["What about the diagonals? 4", "What about the pie? 3"]
}

fn everything_sent(who: TestClient) -> List<Text> {
  [
    who.post_call(Server.catalog.mine()).body,
    who.post_call(Server.scores.standings()).body,
    who.post_call(Server.sitting.mine()).body,
  ]
}

fn Term.autumn_starts(self) {
  expect @ann.send(Server.sitting.mine()).is_empty()
  expect desk_of(@ann, @autumn) fails e and e.kind is :not_found

  starting = Server.stages.start(contents_of(@tess, @autumn), 30)
  for minutes in [0, 301] {
    call = @tess.new_call(starting)
    reply = scenarios.Call { ..call, body: call.body.replace(":30}", ":{minutes}}") }.send()
    expect reply.text_at("message") == "Choose from 1 to 300 minutes."
  }

  expect @ann.send(starting) fails e and e.kind is :forbidden
  expect starts(@tess, planned_contest(@tess, "Empty", @ids(["ann"]), [])) fails e
    and e.kind is :invalid

  as_before = everything_sent(@ed)
  @tess.send(starting)
  sits(@ann, @autumn)
  @expect_paper_as_it_started()
  expect everything_sent(@ed) == as_before
  expect sits(@ed, @autumn) fails e
    and e.kind is :not_found
    and sits(@ed, "nothing") fails usual
    and e == usual
}

fn Term.practice_is_closed_and_the_paper_fixed(self) {
  expect look_at(@ann, @party) fails e and e.code == "practice_closed"
  question = calls.Seen.of(look_at(@ed, @pie).question)
  expect @di.send(Server.practice.answer(question, "3/2")) fails e and e.code == "practice_closed"
  expect @di.send(Server.practice.give_up(question)) fails e and e.code == "practice_closed"
  expect answers(@ed, @pie, "3/2")
  opens(@ed, @pie)
  expect look_at(@ed, @pie).solution is not none

  expect @tess.send(Server.papers.set_chosen(@autumn, @bridges, true)) fails e
    and e.kind is :invalid
  expect @tess.send(Server.contests.set_entered(@autumn, @ids(["bo"]), false)) fails e
    and e.kind is :invalid
  expect publishes(@tess, @autumn) fails e and e.kind is :invalid
  expect deletes(@tess, @autumn) fails e and e.kind is :invalid

  edit_problem(@tess, @pie, it => {
    it.statement = "And the tart?"
    it.points = 10
  })

  @expect_paper_as_it_started()
}

fn Term.time_runs_out_while_the_server_is_down(self) {
  for student in [@bo, @cy] { sits(student, @autumn) }
  for (position, typed) in [(0, "80"), (0, "90"), (1, "1.5")] {
    saves(@ann, @autumn, position, typed)
  }

  for (position, typed) in [(0, "90"), (1, "1 1/2")] { saves(@bo, @autumn, position, typed) }
  for (position, typed) in [(0, "90"), (0, ""), (1, "3/2")] { saves(@cy, @autumn, position, typed) }
  wait(20m)
  kill()
  wait(11m)
  start([])

  too_late = Server.sitting.save_answer(@autumn, 1, Edit<AnswerOrBlank>.of("1 1/2", "3/2"))
  expect @bo.send(too_late) fails e and e.message == "This contest has ended."
  expect sits(@di, @autumn) fails e and e.message == "This contest has ended."
  expect look_at(@ann, @party).solution is not none
  expect result_lines(@tess, @autumn)
    == ["1. ann 7: 90✓|1.5✓", "2. bo 4: 90✓|1 1/2", "3. cy 3: |3/2✓", "di absent"]
  for student in [@ann, @bo, @cy, @di] { expect desk_of(student, @autumn).own_result is none }
}

fn Term.results_are_corrected_and_published(self) {
  edit_problem(@tess, @pie, it => it.also_accepted = "1 1/2")
  corrected: List<Text> = [
    "1. ann 7: 90✓|1.5✓",
    "1. bo 7: 90✓|1 1/2✓",
    "3. cy 3: |3/2✓",
    "di absent",
  ]
  expect result_lines(@tess, @autumn) == corrected
  publishes(@tess, @autumn)

  cys = OwnResult { marks: [false, true], score: 3, place: 3, sat_count: 3, practice_points: 10 }
  expect desk_of(@cy, @autumn).own_result == cys and saved_answers(@cy, @autumn) == ["", "3/2"]
  expect not @cy.post_call(Server.sitting.desk(@autumn)).body.replace(@autumn, "").contains("90")
  expect desk_of(@di, @autumn).paper is none and desk_of(@di, @autumn).own_result is none

  edit_problem(@tess, @diagonals, it => it.answer = "91")
  @tess.send(Server.people.set_disabled(id_of(@tess, "ann"), true))
  expect result_lines(@tess, @autumn) == corrected and desk_of(@cy, @autumn).own_result == cys
  expect @bo.send(Server.catalog.mine()).score.points == 10
  expect look_at(@bo, @pie).progress == :solved(10) and look_at(@bo, @pie).solution is none
}

fn Term.ranking(self) -> List<Text> {
  @tess.send(Server.planning.plan(@spring)).ranking.map(it => {
    (seen, sat) = (it.exposed.map(one => one.name), it.sat.map(one => one.name))
    "{it.place}. {it.family.details.name} {it.fresh}, seen [{seen.join(" ")}], sat [{sat.join(" ")}]"
  })
}

fn Term.spring_is_ranked(edit self) {
  @tess.send(Server.people.set_disabled(id_of(@tess, "ann"), false))
  @ann = signed_in("ann")
  @spring = planned_contest(@tess, "Spring", @ids(["ann", "bo", "di"]), [])
  expect @ranking() == [
    "1. Trees 3, seen [], sat []",
    "1. Halves 3, seen [], sat [ann bo]",
    "3. Handshakes 2, seen [ann], sat [bo]",
  ]

  // Halves comes second, since their right answers in Autumn unlocked Pie's solution.
  moves(@tess, @diagonals, @trees)
  expect @ranking() == [
    "1. Trees 3, seen [], sat [ann bo]",
    "1. Halves 3, seen [], sat [ann bo]",
    "3. Handshakes 2, seen [ann], sat []",
  ]
}

fn Term.winter_is_held_on_paper(self) {
  winter = planned_contest(@tess, "Winter", @ids(["bo", "di"]), [@bridges])
  as_before = [@bo, @di].map(everything_sent)
  holds_on_paper(@tess, winter)
  expect [@bo, @di].map(everything_sent) == as_before
  for student in [@bo, @di] {
    expect desk_of(student, winter) fails e and e.kind is :not_found
    expect not answers(student, @party, "44")
  }

  expect starts(@tess, winter) fails e and e.kind is :invalid
  expect deletes(@tess, winter) fails e and e.kind is :invalid
  expect @ranking()[1] == "1. Trees 3, seen [], sat [ann bo di]"
  @tess.send(Server.papers.set_chosen(@spring, @bridges, true))
  expect @tess.send(Server.papers.one(@spring)).chosen.map(it => it.sat_count) == [3]
}

fn Term.spring_ends_unopened(self) {
  starts(@tess, @spring)
  expect desk_of(@bo, @autumn).own_result is none
  @tess.send(Server.contests.set_entered(@spring, @ids(["ed"]), true))
  expect look_at(@ed, @pie) fails e and e.code == "practice_closed"

  @tess.send(Server.stages.end(@spring))
  expect look_at(@ed, @pie).solution is not none and desk_of(@bo, @autumn).own_result?.score == 7
  expect @tess.send(Server.contests.set_entered(@spring, @ids(["cy"]), true)) fails e
    and e.kind is :invalid
  deletes(@tess, @spring)
  expect @bo.send(Server.sitting.mine()).map(it => it.title) == ["Autumn"]
}
