// What the scenes share, apart from `play`, which is in main.tests.
//
// `Server.FILE.NAME(…)` makes the call that the page would. A client's `send` sends it and returns
// the result, or fails as it would on the page. `post_call` returns the whole reply.
import calls
import tasks
import test_tabs { BrowserTab, css }
import time
import server/scenarios {
  Call, Checkpoint, Reply, TestClient, anonymous, as_user, becomes_true, checkpoint, last_as_reply,
}
import ../share/joining { anyone_may_join }
import ./account
import ./contests
import ./families
import ./papers
import ./people
import ./planning
import ./practice { Exercise }
import ./problems { Content }
import ./regrouping
import ./reset
import ./results
import ./roles { Role }
import ./rows { Answer, AnswerOrBlank, Points, Stage }
import ./sitting { Desk }
import ./stages

// ## People

// Returns someone whom the admin has invited, and their account's id.
pub fn invited(name: Str, role: Role = :student) -> (TestClient, Text) {
  (admin, since) = (signed_in("admin"), checkpoint())
  admin.send(Server.people.invite(name, "{name}@example.com", role))
  anonymous().send(Server.reset.set_password(mailed_code(name, since), "a-password"))
  (signed_in(name), id_of(admin, name))
}

pub fn id_of(staff: TestClient, name: Str) -> Text {
  everyone = staff.send(Server.people.list())
  copy (everyone.first_where(it => it.email == "{name}@example.com") else panic("not listed")).id
}

pub fn new_teacher(name: Str = "tess") -> TestClient { invited(name, :teacher).0 }
pub fn new_student(name: Str) -> TestClient { invited(name).0 }

// Returns someone who has made their own account, and is waiting to be let in.
pub fn joined(name: Str) -> TestClient {
  if not anyone_may_join { return invited(name).0 }
  since = checkpoint()
  _ = post_join(name, none)
  as_user(name).with_login(post_join(name, mailed_code(name, since)))
}

pub fn post_join(name: Str, code: Text?) -> Reply {
  anonymous().post_call(Server.account.join(name, "{name}@example.com", "a-password", code))
}

// Returns the code in the newest mail to them, which starts with that or with a link that ends in
// it.
pub fn mailed_code(name: Str, since: Checkpoint) -> Text {
  to_them: Text = "MAIL {name.lower_ascii()}@example.com"
  expect becomes_true(20s, () => not since.outgoing_calls(to_them).is_empty())
  line = copy last_as_reply(since.outgoing_calls(to_them)).body.lines()[0]
  Text(line.cut('#').1 else line)
}

// The settings in `play` add an admin, who is `signed_in("admin")`.
pub fn signed_in(name: Str) -> TestClient {
  signing_in = Server.account.sign_in("{name}@example.com", "a-password")
  as_user(name).with_login(anonymous().post_call(signing_in))
}

pub fn join_by_form(tab: BrowserTab, name: Str) {
  if not anyone_may_join {
    _ = invited(name)
    return sign_in_by_form(tab, name, "a-password")
  }

  tab.click("Create an account")
  tab.type("Email", "{name}@example.com")
  tab.type("Name", name)
  tab.type("Password", "a-password")
  since = checkpoint()
  tab.click("Join")
  tab.type("Code", mailed_code(name, since))
  tab.click("Join")
}

pub fn sign_in_by_form(tab: BrowserTab, name: Str, password: Str) {
  tab.type("Email", "{name}@example.com")
  tab.type("Password", password)
  tab.click("Sign in")
}

// ## Families and problems

pub fn add_family(tess: TestClient, name: Str, topic: Str = "Counting") -> Text {
  tess.send(Server.families.add(families.Details { name, topic }))
}

// The answer is always 45.
pub fn content(title: Str, points: Int = 5, is_posted: Bool = true) -> Content {
  Content {
    title,
    statement: "How many pairs do ten people make?",
    points,
    answer: "45",
    also_accepted: "forty-five",
    working: "The trick of {title} is to halve.",
    is_posted,
  }
}

pub fn add_problem(
  tess: TestClient,
  family_id: Str,
  title: Str,
  points: Int = 5,
  is_posted: Bool = true,
) -> Text {
  tess.send(Server.problems.add(family_id, content(title, points, is_posted)))
}

// Unlike add_problem's, it has a statement of its own, and accepts only this answer.
pub fn add_problem_with_answer(
  tess: TestClient,
  family_id: Str,
  title: Str,
  points: Points,
  answer: Answer,
  is_posted: Bool = true,
) -> Text {
  tess.send(Server.problems.add(family_id, Content {
    ..content(title, points, is_posted),
    statement: "What about the {title.lower_ascii()}?",
    answer,
    also_accepted: "",
  }))
}

pub fn edit_problem(tess: TestClient, id: Str, make_edit: fn(edit Content)) {
  saved = tess.send(Server.problems.one(id)).content
  var edited = copy saved
  make_edit(edit edited)
  _ = tess.send(Server.problems.update(id, calls.Edit.of(saved, edited)))
}

pub fn moves(tess: TestClient, id: Str, target_id: Str) {
  seen = calls.Seen.of(tess.send(Server.problems.one(id)).family_id)
  fresh_ids = tess.send(Server.regrouping.newly_fresh(id, target_id)).map(it => it.id)
  tess.send(Server.regrouping.move_problem(id, seen, target_id, calls.Seen.of(fresh_ids)))
}

// ## Practice

pub fn look_at(who: TestClient, id: Str) -> Exercise { who.send(Server.practice.exercise(id)) }

pub fn answers(who: TestClient, id: Str, typed: Str) -> Bool {
  who.send(Server.practice.answer(calls.Seen.of(look_at(who, id).question), typed))
}

pub fn solves(who: TestClient, id: Str) { expect answers(who, id, "45") }

pub fn gives_up(who: TestClient, id: Str) {
  who.send(Server.practice.give_up(calls.Seen.of(look_at(who, id).question)))
}

pub fn opens(who: TestClient, id: Str) { who.send(Server.practice.open_solution(id)) }

pub fn gives_up_and_opens(who: TestClient, id: Str) {
  gives_up(who, id)
  opens(who, id)
}

// ## Contests

pub fn add_contest(tess: TestClient, title: Str = "Spring round", date: Str = "") -> Text {
  tess.send(Server.contests.add(contests.Heading { title, date: time.Date.parse(date) }))
}

pub fn planned_contest(tess: TestClient, title: Str, entrant_ids: [Text], paper: [Text]) -> Text {
  id = add_contest(tess, title)
  tess.send(Server.contests.set_entered(id, entrant_ids, true))
  for problem_id in paper { tess.send(Server.papers.set_chosen(id, problem_id, true)) }
  id
}

pub fn contents_of(tess: TestClient, id: Str) -> calls.Seen<contests.Contents> {
  plan = tess.send(Server.planning.plan(id))
  calls.Seen.of(contests.Contents {
    id,
    heading: plan.summary.heading,
    stage: plan.summary.stage,
    entrant_ids: plan.entrant_ids,
    paper: plan.paper,
  })
}

pub fn stage_of(tess: TestClient, id: Str) -> Stage { contents_of(tess, id).value.stage }

pub fn starts(tess: TestClient, id: Str) {
  tess.send(Server.stages.start(contents_of(tess, id), 30))
}

pub fn holds_on_paper(tess: TestClient, id: Str) {
  tess.send(Server.stages.record_on_paper(contents_of(tess, id)))
}

pub fn deletes(tess: TestClient, id: Str) {
  tess.send(Server.contests.delete(contents_of(tess, id)))
}

pub fn publishes(tess: TestClient, id: Str) {
  seen = calls.Seen.of(tess.send(Server.results.of_contest(id)).problems)
  tess.send(Server.results.publish(id, seen))
}

// Each line has the place, the name, the score and the answers, with a tick after each right one.
pub fn result_lines(tess: TestClient, id: Str) -> List<Text> {
  tess.send(Server.results.of_contest(id)).lines.map(line => {
    (some(place), some(score)) = (line.place, line.score) else return "{line.name} absent"
    marked = List.filled_by(
      line.answers.size,
      i => "{line.answers[i]}{if line.marks[i] { "✓" } else { "" }}",
    )
    "{place}. {line.name} {score}: {marked.join("|")}"
  })
}

pub fn desk_of(who: TestClient, id: Str) -> Desk { who.send(Server.sitting.desk(id)) }

pub fn sits(who: TestClient, id: Str) { who.send(Server.sitting.open_paper(id)) }

pub fn saved_answers(who: TestClient, id: Str) -> List<Text> {
  (desk_of(who, id).paper else []).map(it => Text(it.answer))
}

pub fn saves(who: TestClient, id: Str, position: Int, typed: Str) {
  change = calls.Edit<AnswerOrBlank>.of(saved_answers(who, id).get(position) else "", typed)
  _ = who.send(Server.sitting.save_answer(id, position, change))
}

// Starts the contest, has the student sit it and answer its first problem, and ends it.
pub fn holds_with_answer(tess: TestClient, who: TestClient, id: Str, typed: Str) {
  starts(tess, id)
  sits(who, id)
  saves(who, id, 0, typed)
  tess.send(Server.stages.end(id))
}

// ## Schools to start from

// Returns a teacher, a student, and the id of a problem that's worth 5 points.
pub fn small_school() -> (TestClient, TestClient, Text) {
  tess = new_teacher()
  party = add_problem(tess, add_family(tess, "Handshakes"), "Party")
  (tess, new_student("ann"), party)
}

// Ann is the only entrant of a planned contest, whose paper is Party.
pub data SmallContest { tess: TestClient, ann: TestClient, ann_id: Text, party: Text, id: Text }

pub fn small_contest() -> SmallContest {
  (tess, ann, party) = small_school()
  ann_id = id_of(tess, "ann")
  id = planned_contest(tess, "Autumn", [ann_id], [party])
  SmallContest { tess, ann, ann_id, party, id }
}

// ## Races

// Sends two calls at the same moment, and returns whether each was accepted. Use it inside
// `simulate`, which tries them in different orders.
pub fn race(first: Call, second: Call) -> (Bool, Bool) {
  accepted = tasks.map([first, second], call => call.send().status() == 200)
  (accepted[0], accepted[1])
}

// ## Reading a screen

// Returns the rows of the table that's on the screen, with a bar between the cells.
pub fn table_rows(tab: BrowserTab) -> List<Text> {
  tab.texts(css("tbody td")).chunks(tab.count(css("thead th"))).map(row => row.join("|"))
}

// Returns the ranking that's on the screen, in the same way. A row has the family's place and name,
// how many entrants are fresh to it, and then who has met it.
pub fn ranked_rows(tab: BrowserTab) -> List<Text> {
  List.filled_by(tab.count(css(".ranked")), i => {
    row = ".ranked:nth-child({i + 1})"
    tab.texts(css("{row} .place, {row} h3, {row} .fresh, {row} .who")).join("|")
  })
}
