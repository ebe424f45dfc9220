// These call the server directly, as anyone could.
import tasks
import server/scenarios { anonymous, kill, start, wait }
import ./helpers {
  answers, edit_problem, gives_up, joined, look_at, new_student, opens, race, small_school, solves,
}
import ./main { play }
import ./problems
import ./catalog

with scenarios

test "a solution is shown only once it's been earned and then opened" {
  is_solved = each(true, false)
  play(() => {
    ((_, ann, party), bo) = (small_school(), new_student("bo"))
    expect not answers(ann, party, "90")
    expect opens(ann, party) fails e and e.message.contains("solve the problem or give up")

    if is_solved { solves(ann, party) } else { gives_up(ann, party) }
    expect look_at(ann, party).solution is none and not look_at(ann, party).has_seen_family

    for _ in 0..2 { opens(ann, party) }
    expect look_at(ann, party).solution
      == ShownSolution { answer: "45", working: "The trick of Party is to halve." }
    expect look_at(ann, party).has_seen_family

    expect look_at(bo, party).solution is none and look_at(bo, party).progress is :untried
    expect opens(bo, party) fails e and e.kind is :forbidden
  })
}

test "hiding a problem takes away its opened solution, until it's posted again" {
  play(() => {
    (tess, ann, party) = small_school()
    solves(ann, party)
    opens(ann, party)
    shown = look_at(ann, party)

    edit_problem(tess, party, it => it.is_posted = false)
    expect look_at(ann, party) fails e and e.kind is :not_found
    expect opens(ann, party) fails e and e.kind is :not_found

    edit_problem(tess, party, it => it.is_posted = true)
    expect look_at(ann, party) == shown and shown.solution is not none
  })
}

test "giving up forfeits the points for good, through an edit and a restart" {
  play(() => {
    (tess, ann, party) = small_school()
    gives_up(ann, party)
    edit_problem(tess, party, it => it.points = 9)
    kill()
    start([])
    expect answers(ann, party, "45") fails e
      and e.message == "You've given up this problem's points."
    expect look_at(ann, party).progress is :gave_up
  })
}

test "points are earned once, and outlast a change to the problem" {
  play(() => {
    (tess, ann, party) = small_school()
    expect answers(ann, party, "Forty-Five")
    edit_problem(tess, party, it => it.points = 9)
    expect answers(ann, party, "45") fails e and e.message == "You've already solved this problem."
    expect gives_up(ann, party) fails e and e.message == "You've already solved this problem."
    expect look_at(ann, party).progress == :solved(5)
  })
}

test "a problem that has changed isn't answered or given up unread" {
  play(() => {
    (tess, ann, party) = small_school()
    seen = Seen.of(look_at(ann, party).question)
    edit_problem(tess, party, it => it.points = 50)
    expect ann.send(Server.practice.give_up(seen)) fails e and e.code == "changed_elsewhere"
    expect ann.send(Server.practice.answer(seen, "1")) fails e and e.code == "changed_elsewhere"
    expect look_at(ann, party).progress is :untried
  })
}

test "during a pause, not even the right answer is marked" {
  play(() => {
    (_, ann, party) = small_school()
    for guess in 1..=3 { expect not answers(ann, party, "{guess}") }
    expect answers(ann, party, "45") fails e and e.message.starts_with("You can try again in")
    wait(1m)
    solves(ann, party)
  })
}

test "if a student solves and gives up at the same moment, just one of them counts" {
  play(() => {
    (_, ann, party) = small_school()
    seen = Seen.of(look_at(ann, party).question)
    simulate(only: [], () => {
      (is_solved, is_given_up) = race(
        ann.new_call(Server.practice.answer(seen, "45")),
        ann.new_call(Server.practice.give_up(seen)),
      )
      expect is_solved != is_given_up
      expect look_at(ann, party).progress == if is_solved { :solved(5) } else { :gave_up }
    })
  })
}

test "guesses that are sent all at once don't get round the pause" {
  play(() => {
    (_, ann, party) = small_school()
    seen = Seen.of(look_at(ann, party).question)
    simulate(only: [], () => {
      replies = tasks.map_index(5, i => ann.post_call(Server.practice.answer(seen, "{i}")))
      expect replies.count(reply => reply.status() == 200) == 3
    })

    expect look_at(ann, party).miss_count == 3
  })
}

test "if a problem is solved and deleted at the same moment, just one of those happens" {
  play(() => {
    (tess, ann, party) = small_school()
    solving = Server.practice.answer(Seen.of(look_at(ann, party).question), "45")
    deleting = Server.problems.delete(Seen.of(tess.send(Server.problems.one(party))))
    simulate(only: [], () => {
      (is_solved, is_deleted) = race(ann.new_call(solving), tess.new_call(deleting))
      expect is_solved != is_deleted
      expect ann.send(Server.catalog.mine()).score.points == if is_solved { 5 } else { 0 }
      expect tess.send(Server.problems.list()).is_empty() == is_deleted
    })
  })
}

test "whatever crashes during an opening, a solution isn't shown without its exposure" {
  play(() => {
    (_, ann, party) = small_school()
    gives_up(ann, party)
    is_confirmed = simulate(() => not (opens(ann, party) fails _))
    shown = look_at(ann, party)
    expect shown.has_seen_family == (shown.solution is not none)
    expect shown.has_seen_family or not is_confirmed
  })
}

test "only a student practices, and only on a posted problem" {
  play(() => {
    (tess, ann, party) = small_school()
    seen = Seen.of(look_at(ann, party).question)
    expect_refused(anonymous(), seen, :signed_out)
    expect_refused(joined("mal"), seen, :forbidden)
    expect_refused(tess, seen, :forbidden)
    edit_problem(tess, party, it => it.is_posted = false)
    expect_refused(ann, seen, :not_found)
  })
}

fn expect_refused(who: scenarios.TestClient, seen: Seen<Question>, kind: calls.CallErrorKind) {
  expect look_at(who, seen.value.id) fails e and e.kind == kind
  expect who.send(Server.practice.answer(seen, "45")) fails e and e.kind == kind
  expect who.send(Server.practice.give_up(seen)) fails e and e.kind == kind
  expect opens(who, seen.value.id) fails e and e.kind == kind
}

test "a problem that a student has worked on can't be deleted" {
  is_finished = each(true, false)
  play(() => {
    (tess, ann, party) = small_school()
    if is_finished { gives_up(ann, party) } else { _ = answers(ann, party, "1") }
    deleting = Server.problems.delete(Seen.of(tess.send(Server.problems.one(party))))
    expect tess.send(deleting) fails e and e.message.contains("You can hide it instead.")
  })
}
