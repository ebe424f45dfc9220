import calls
import json
import server/access_test { Customer }
import server/scenarios { anonymous, wait }
import server/two_worlds
import ./contests
import ./helpers {
  SmallContest, add_contest, add_family, add_problem, answers, content, contents_of, edit_problem,
  gives_up, gives_up_and_opens, holds_on_paper, holds_with_answer, invited, joined, look_at,
  new_student, new_teacher, planned_contest, publishes, saves, signed_in, sits, small_contest,
  solves, starts,
}
import ./main { play }
import ./practice
import ./problems
import ./regrouping
import ./results
import ./rows
import ./samples
import ./sitting
import ./stages
import ./papers
import ./students
import ./scores
import ./account
import ./people

// This fails if a student can see or change what's another's, or use what's only for teachers. It
// finds each export by itself.
test "each route keeps users apart" with scenarios {
  set_time_limit(5m)
  access_test.run(play, set_up_users, [
    :shared("/_calls/account/join"),
    :shared("/_calls/reset/*"),
    :shared_input("/_calls/practice/*", "id"),  // Every student may work on any posted problem.
    :shared_input("/_calls/practice/*", "seen"),
    :shared_reply("/_calls/catalog/mine"),  // The tests below cover what's private in these two.
    :shared_reply("/_calls/scores/standings"),
  ])
}

// Each of the next tests plays a scene twice, changing only a secret, and fails if any route then
// sends an outsider something different.

test "nobody can tell what's in a solution that they haven't earned" with scenarios {
  set_time_limit(5m)
  two_worlds.run(play, worlds => {
    (tess, ann, mal) = (new_teacher(), new_student("ann"), joined("mal"))
    hands = add_family(tess, "Handshakes")
    gives_up_and_opens(ann, add_problem(tess, hands, "Party"))
    other = problems.Content {
      ..content("League"),
      answer: "4711",
      also_accepted: "",
      working: "Guess.",
    }

    _ = worlds.secretly_either(
      owner: tess,
      outsiders: [ann, mal, anonymous()],
      () => tess.post_call(Server.problems.add(hands, problems.Content {
        ..other,
        answer: "8128",
        working: "Think.",
      })),
      () => tess.post_call(Server.problems.add(hands, other)),
    )
    try_samples([ann, mal, anonymous()])
  })
}

test "a student can't tell whether an earlier try matches a changed answer" with scenarios {
  set_time_limit(5m)
  two_worlds.run(play, worlds => {
    (tess, ann) = (new_teacher(), new_student("ann"))
    party = add_problem(tess, add_family(tess, "Handshakes"), "Party")

    // Answering again would rightly tell her, so she's left in a pause.
    for guess in 4708..=4711 {
      wait(1s * look_at(ann, party).seconds_to_wait)
      _ = answers(ann, party, "{guess}")
    }

    [matching, other] = ["4711", "8128"].map(answer => {
      calls.Edit.of(content("Party"), problems.Content { ..content("Party"), answer })
    }) else never

    _ = worlds.secretly_either(
      owner: tess,
      outsiders: [ann],
      () => tess.post_call(Server.problems.update(party, matching)),
      () => tess.post_call(Server.problems.update(party, other)),
    )
    try_samples([ann])
  })
}

test "a student can't tell that another has given up and opened a solution" with scenarios {
  set_time_limit(5m)
  two_worlds.run(play, worlds => {
    (tess, ann, bo) = (new_teacher(), new_student("ann"), new_student("bo"))
    party = add_problem(tess, add_family(tess, "Handshakes"), "Party")
    _ = worlds.secretly(owner: ann, outsiders: [bo], () => {
      _ = answers(ann, party, "90")
      gives_up(ann, party)
      ann.post_call(Server.practice.open_solution(party))
    })

    try_samples([bo])
  })
}

test "a student can't tell that there's a contest, or a hidden problem for it" with scenarios {
  set_time_limit(5m)
  two_worlds.run(play, worlds => {
    (tess, (ann, ann_id)) = (new_teacher(), invited("ann"))
    added = worlds.secretly(owner: tess, outsiders: [ann], () => {
      reply = tess.post_call(Server.contests.add(spring_round))
      tess.send(Server.contests.set_entered(new_id(reply), [ann_id], true))
      _ = add_problem(tess, add_family(tess, "Games"), "Nim", is_posted: false)
      reply
    })

    try_deciding(ann, new_id(added), [ann_id], [])
    try_samples([ann])
  })
}

test "a student can't tell that a family they've seen has a hidden variant on a paper"
    with scenarios {
  set_time_limit(5m)
  two_worlds.run(play, worlds => {
    (tess, (ann, ann_id)) = (new_teacher(), invited("ann"))
    (hands, spring) = (add_family(tess, "Handshakes"), add_contest(tess))
    party = add_problem(tess, hands, "Party")
    gives_up_and_opens(ann, party)
    tess.send(Server.contests.set_entered(spring, [ann_id], true))

    added = worlds.secretly(owner: tess, outsiders: [ann], () => {
      reply = tess.post_call(Server.problems.add(hands, content("Diagonals", is_posted: false)))
      for id in [new_id(reply), party] { tess.send(Server.papers.set_chosen(spring, id, true)) }
      reply
    })

    // A later problem would show a gap, if the problems were numbered.
    _ = add_problem(tess, hands, "League")

    // The variant has the same question and answer, so these would work if it were posted.
    guess = calls.Seen.of(practice.Question { ..look_at(ann, party).question, id: new_id(added) })
    _ = ann.post_call(Server.practice.answer(guess, "45"))
    _ = ann.post_call(Server.practice.give_up(guess))
    _ = ann.post_call(Server.practice.open_solution(guess.value.id))
    try_deciding(ann, spring, [ann_id], [new_id(added), party])
    try_samples([ann])
  })
}

fn new_id(reply: scenarios.Reply) -> Text { json.decode<Text>(reply.body) }

test "a solution stays secret while it's unlocked but shut, and once its problem is hidden"
    with scenarios {
  set_time_limit(5m)
  two_worlds.run(play, worlds => {
    // In this scene, two_worlds can't find a call that changes a password unless it has seen one.
    changing = Server.account.change_password("a-password", "a-password")
    expect new_student("ann").post_call(changing).status() == 200

    (tess, ann) = (new_teacher(), signed_in("ann"))
    hands = add_family(tess, "Handshakes")
    (shut, hidden) = (add_problem(tess, hands, "Party"), add_problem(tess, hands, "League"))
    gives_up(ann, shut)
    gives_up_and_opens(ann, hidden)
    edit_problem(tess, hidden, it => it.is_posted = false)

    _ = worlds.secretly(owner: tess, outsiders: [ann], () => {
      for id in [shut, hidden] {
        edit_problem(tess, id, it => {
          it.answer = "8128"
          it.working = "Think."
        })
      }

      tess.post_call(Server.problems.one(shut))
    })

    try_samples([ann])
  })
}

test "the standings don't show that someone who is on them has given up" with scenarios {
  set_time_limit(5m)
  two_worlds.run(play, worlds => {
    (tess, ann, bo) = (new_teacher(), new_student("ann"), new_student("bo"))
    hands = add_family(tess, "Handshakes")
    (party, league) = (add_problem(tess, hands, "Party"), add_problem(tess, hands, "League"))
    for student in [ann, bo] { solves(student, party) }  // They tie, so any tie-break would show.

    _ = worlds.secretly(owner: ann, outsiders: [bo], () => {
      _ = answers(ann, league, "90")
      gives_up(ann, league)
      ann.post_call(Server.practice.open_solution(league))
    })

    try_samples([bo])
  })
}

test "a student can't tell that others sit a contest, or that they sat one on paper"
    with scenarios {
  set_time_limit(10m)
  two_worlds.run(play, worlds => {
    (SmallContest { tess, ann, ann_id, party, id }, (ed, ed_id)) = (small_contest(), invited("ed"))
    printed = planned_contest(tess, "Winter", [ed_id], [party])
    running = planned_contest(tess, "Spring", [ann_id], [party])
    solves(ann, party)  // The next test is of a contest that adds to her points.
    _ = worlds.secretly(owner: tess, outsiders: [ed], () => {
      holds_on_paper(tess, printed)
      holds_with_answer(tess, ann, id, "45")
      publishes(tess, id)
      starts(tess, running)
      tess.post_call(Server.results.of_contest(id))
    })

    for contest_id in [id, printed, running] {
      try_sitting(ed, contest_id)
      try_deciding(ed, contest_id, [ann_id], [party])
    }

    try_removing(ed, party)
    try_samples([ed])
  })
}

test "a student can't tell whether another's points came from a contest or from practice"
    with scenarios {
  set_time_limit(10m)
  two_worlds.run(play, worlds => {
    (SmallContest { tess, ann, ann_id, party, id }, ed) = (small_contest(), new_student("ed"))
    _ = worlds.secretly_either(
      owner: tess,
      outsiders: [ed],
      () => {
        holds_with_answer(tess, ann, id, "45")
        publishes(tess, id)
        tess.post_call(Server.scores.standings())
      },
      () => {
        solves(ann, party)
        tess.post_call(Server.scores.standings())
      },
    )

    try_sitting(ed, id)
    try_deciding(ed, id, [ann_id], [party])
    try_samples([ed])
  })
}

test "while a contest runs, an entrant can't tell how an answer is marked" with scenarios {
  set_time_limit(10m)
  two_worlds.run(play, worlds => {
    // She has opened the problem's solution, and has given the same answer in an earlier contest.
    SmallContest { tess, ann, ann_id, party, id } = small_contest()
    gives_up_and_opens(ann, party)
    spring = planned_contest(tess, "Spring", [ann_id], [party])
    for contest_id in [id, spring] {
      tess.send(Server.stages.start(contents_of(tess, contest_id), 300))
      sits(ann, contest_id)
      saves(ann, contest_id, 0, "4711")
    }

    tess.send(Server.stages.end(id))
    _ = worlds.secretly_either(
      owner: tess,
      outsiders: [ann],
      () => publish_with_answer(tess, id, party, "4711"),
      () => publish_with_answer(tess, id, party, "8128"),
    )

    try_sitting(ann, id)
    try_removing(ann, party)
    try_deciding(ann, spring, [ann_id], [party])
    try_samples([ann])
  })
}

test "nor can they tell from the standings, as an earlier contest is published" with scenarios {
  set_time_limit(10m)
  two_worlds.run(play, worlds => {
    SmallContest { tess, ann, ann_id, party, id } = small_contest()
    holds_with_answer(tess, ann, id, "4711")
    spring = planned_contest(tess, "Spring", [ann_id], [party])
    tess.send(Server.stages.start(contents_of(tess, spring), 300))
    _ = worlds.secretly_either(
      owner: tess,
      outsiders: [ann],
      () => publish_with_answer(tess, id, party, "4711"),
      () => publish_with_answer(tess, id, party, "8128"),
    )

    try_sitting(ann, id)
    try_removing(ann, party)
    try_deciding(ann, spring, [ann_id], [party])
    try_samples([ann])
  })
}

test "an absent entrant can't tell what's on the paper, or how anyone did" with scenarios {
  set_time_limit(10m)
  two_worlds.run(play, worlds => {
    (tess, (ann, ann_id), (di, di_id)) = (new_teacher(), invited("ann"), invited("di"))
    nim = add_problem(tess, add_family(tess, "Games"), "Nim", is_posted: false)
    id = planned_contest(tess, "Autumn", [ann_id, di_id], [nim])
    _ = worlds.secretly_either(
      owner: tess,
      outsiders: [di],
      () => {
        edit_problem(tess, nim, it => it.statement = "Who wins?")
        holds_with_answer(tess, ann, id, "45")
        publishes(tess, id)
        tess.post_call(Server.results.of_contest(id))
      },
      () => {
        starts(tess, id)
        tess.send(Server.stages.end(id))
        publishes(tess, id)
        tess.post_call(Server.results.of_contest(id))
      },
    )

    try_sitting(di, id)
    try_removing(di, nim)
    try_deciding(di, id, [ann_id, di_id], [nim])
    try_samples([di])
  })
}

fn publish_with_answer(
  tess: scenarios.TestClient,
  id: Str,
  problem_id: Str,
  answer: Str,
) -> scenarios.Reply {
  edit_problem(tess, problem_id, it => it.answer = answer)
  publishes(tess, id)
  tess.post_call(Server.results.of_contest(id))
}

fn try_sitting(outsider: scenarios.TestClient, id: Str) {
  _ = outsider.post_call(Server.sitting.open_paper(id))
  _ = outsider.post_call(
    Server.sitting.save_answer(id, 0, calls.Edit<rows.AnswerOrBlank>.of("", "45"))
  )
  _ = outsider.post_call(Server.sitting.desk(id))
}

fn try_removing(outsider: scenarios.TestClient, id: Str) {
  guess = problems.FullProblem { id, family_id: "", family: "", content: content("Party") }
  _ = outsider.post_call(Server.problems.delete(calls.Seen.of(guess)))
  nobody = calls.Seen.of(List<Text>())
  _ = outsider.post_call(
    Server.regrouping.move_problem(id, calls.Seen.of(guess.family_id), "", nobody)
  )
}

test "only teachers can tell what a student's email address is" with scenarios {
  set_time_limit(5m)
  two_worlds.run(play, worlds => {
    (admin, (bo, _)) = (signed_in("admin"), invited("bo"))
    _ = worlds.secretly_either(
      owner: admin,
      outsiders: [bo, anonymous()],
      () => admin.post_call(Server.people.invite("Ann", "ann@example.com", :student)),
      () => admin.post_call(Server.people.invite("Ann", "amy@example.com", :student)),
    )
    try_samples([bo, anonymous()])
  })
}

test "nor can a student tell the address of a namesake who is in the standings" with scenarios {
  set_time_limit(5m)
  two_worlds.run(
    play,
    worlds => {
      (admin, bo) = (signed_in("admin"), new_student("bo"))
      party = add_problem(admin, add_family(admin, "Handshakes"), "Party")
      _ = worlds.secretly_either(
        owner: admin,
        outsiders: [bo],
        () => add_second_bo(admin, "ann", party),
        () => add_second_bo(admin, "amy", party),
      )
      try_samples([bo])
    },
    except: ["POST /_calls/account/sign_in"],
  )  // He'd get in as her, since all have one password.
}

fn add_second_bo(admin: scenarios.TestClient, name: Str, problem_id: Str) -> scenarios.Reply {
  (student, id) = invited(name)
  solves(student, problem_id)
  admin.post_call(Server.students.rename(id, calls.Edit<rows.UserName>.of(name, "Bo")))
}

// This route works at most once, so two_worlds can't find a call for it by itself.
fn try_samples(outsiders: [scenarios.TestClient]) {
  for outsider in outsiders { _ = outsider.post_call(Server.samples.load()) }
}

const spring_round = contests.Heading { title: "Spring round", date: none }

// No query returns these routes' arguments, or they work only once, so two_worlds can't find them.
fn try_deciding(outsider: scenarios.TestClient, id: Str, entrant_ids: [Text], paper: [Text]) {
  guess = contests.Contents { id, heading: spring_round, entrant_ids, paper }
  _ = outsider.post_call(Server.contests.delete(calls.Seen.of(guess)))
  _ = outsider.post_call(Server.stages.start(calls.Seen.of(guess), 30))
  _ = outsider.post_call(Server.stages.record_on_paper(calls.Seen.of(guess)))
  _ = outsider.post_call(Server.stages.end(id))
  _ = outsider.post_call(Server.results.publish(id, calls.Seen.of(List<results.MarkedProblem>())))
}

// List what a lower role may use after `except`, so that a route that's added later is refused too.
const only_for_admins = """
  /_calls/people/* except /_calls/people/list /_calls/people/invite /_calls/people/withdraw
  /_calls/people/set_disabled /_calls/people/let_in /_calls/people/waiting_count
  """

const not_for_newcomers = """
  /_calls/* except /_calls/account/* /_calls/reset/* /_calls/session /_calls/sign_out
  """

// This is called for each of two students, on one server.
fn set_up_users(name: Str) -> Customer {
  (user, newcomer, admin) = (new_student(name), joined("new-{name}"), signed_in("admin"))
  (entrant, entrant_id) = invited("entrant-{name}")
  signed_out = joined("old-{name}")
  expect signed_out.post("/_calls/sign_out", "").status() == 204
  (tess, (leaver, leaver_id)) = (new_teacher("teacher-{name}"), invited("left-{name}", :teacher))

  // Every student sees the problems, so only their own wrong answers have their name in.
  family = add_family(tess, "Family {name.size}")
  (party, league) = (add_problem(tess, family, "Party"), add_problem(tess, family, "League"))
  _ = answers(user, league, "a guess by {name}")
  gives_up_and_opens(user, party)
  tess.send(Server.papers.set_chosen(add_contest(tess, "Final for {name}"), party, true))

  // Someone else sits the contest that's running, since it closes their practice.
  heat = planned_contest(tess, "Heat for {name}", [entrant_id], [party])
  tess.send(Server.stages.start(contents_of(tess, heat), 300))
  sits(entrant, heat)
  saves(entrant, heat, 0, "an answer by {name}")

  Customer {
    people: [entrant, user],
    staff: [copy admin, copy tess],  // They may see every student's work.
    staff_only: [
      "/_calls/people/*", "/_calls/families/*", "/_calls/problems/*", "/_calls/regrouping/*",
      "/_calls/records/*", "/_calls/students/*", "/_calls/contests/*", "/_calls/planning/*",
      "/_calls/papers/*", "/_calls/samples/*", "/_calls/stages/*", "/_calls/results/*",
    ],
    refused: [
      (signed_out, "/_calls/account/me"),
      (newcomer, not_for_newcomers),
      (tess, only_for_admins),
    ],
    leavers: [(leaver, admin.new_call(Server.people.set_disabled(leaver_id, true)))],
  }
}
