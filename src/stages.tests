import server/scenarios { kill, move_clock, wait }
import ./catalog
import ./helpers {
  SmallContest, add_family, add_problem, contents_of, deletes, desk_of, edit_problem,
  gives_up_and_opens, holds_on_paper, invited, look_at, opens, planned_contest, sits, small_contest,
  solves, stage_of, starts,
}
import ./main { play }
import ./papers
import ./practice
import ./problems
import ./scores
import ./sitting
import ./people

with scenarios

test "a contest runs for 1 to 300 minutes" {
  (minutes, is_accepted) = each((0, false), (1, true), (300, true), (301, false))
  play(() => {
    SmallContest { tess, id, .. } = small_contest()

    // A typed call couldn't hold a number that's out of range.
    valid = tess.new_call(Server.stages.start(contents_of(tess, id), 77))
    reply = scenarios.Call { ..valid, body: valid.body.replace(":77}", ":{minutes}}") }.send()
    expect reply.status() == if is_accepted { 200 } else { 400 }
    expect tess.send(Server.stages.seconds_left(id)) == if is_accepted { 60 * minutes } else { 0 }
  })
}

test "only a teacher starts a contest, once, and it needs a problem and a current entrant" {
  play(() => {
    SmallContest { tess, ann, ann_id, party, id } = small_contest()
    expect ann.send(Server.stages.start(contents_of(tess, id), 30)) fails e and e.kind is :forbidden
    expect starts(tess, planned_contest(tess, "Empty", [ann_id], [])) fails e
      and e.message == "Put a problem on the paper first."

    bo_id = invited("bo").1
    deserted = planned_contest(tess, "Deserted", [bo_id], [party])
    tess.send(Server.people.set_disabled(bo_id, true))
    expect starts(tess, deserted) fails e and e.message == "Tick at least one entrant first."

    starts(tess, id)
    expect starts(tess, id) fails e and e.kind is :invalid
    tess.send(Server.stages.end(id))
    expect starts(tess, id) fails e and e.kind is :invalid
    expect stage_of(tess, id) is :ended
  })
}

test "a contest isn't started after a change that's unseen, or deleted after a start that is" {
  play(() => {
    SmallContest { tess, id, .. } = small_contest()
    before_tick = contents_of(tess, id)
    tess.send(Server.contests.set_entered(id, [invited("bo").1], true))
    expect tess.send(Server.stages.start(before_tick, 30)) fails e and e.code == "changed_elsewhere"

    before_start = contents_of(tess, id)
    starts(tess, id)
    expect tess.send(Server.contests.delete(before_start)) fails e and e.code == "changed_elsewhere"
  })
}

test "starting fixes the paper, whatever is edited later" {
  play(() => {
    SmallContest { tess, party, id, .. } = small_contest()
    nim = add_problem(tess, add_family(tess, "Games"), "Nim")
    starts(tess, id)
    expect tess.send(Server.papers.set_chosen(id, nim, true)) fails e and e.kind is :invalid
    expect tess.send(Server.papers.set_chosen(id, party, false)) fails e and e.kind is :invalid
    expect tess.send(Server.papers.reorder(id, party, none)) fails e and e.kind is :invalid

    edit_problem(tess, party, it => {
      it.statement = "How many now?"
      it.points = 10
    })

    shown = tess.send(Server.papers.one(id)).chosen.map(it => it.problem.content)
    expect shown.map(it => "{it.statement} {it.points}") == ["How many pairs do ten people make? 5"]

    deleting = Server.problems.delete(Seen.of(tess.send(Server.problems.one(party))))
    expect tess.send(deleting) fails e and e.message.contains("fixed paper for “Autumn”")
    deletes(tess, id)
    tess.send(deleting)
  })
}

test "nobody is unticked after the start, and a latecomer is only ticked while it runs" {
  play(() => {
    SmallContest { tess, ann_id, id, .. } = small_contest()
    (bo_id, cy_id) = (invited("bo").1, invited("cy").1)
    starts(tess, id)
    expect tess.send(Server.contests.set_entered(id, [ann_id], false)) fails e
      and e.kind is :invalid
    tess.send(Server.contests.set_entered(id, [bo_id], true))
    wait(30m)
    expect tess.send(Server.contests.set_entered(id, [cy_id], true)) fails e and e.kind is :invalid
    expect contents_of(tess, id).value.entrant_ids == [ann_id, bo_id]
  })
}

test "a contest ends while the server is down, and stays ended if the clock is set back" {
  play(() => {
    SmallContest { tess, id, .. } = small_contest()
    starts(tess, id)
    wait(20m)
    expect tess.send(Server.stages.seconds_left(id)) == 600
    kill()
    wait(11m)
    scenarios.start([])
    expect tess.send(Server.stages.end(id)) fails e and e.message == "This contest isn't running."

    wait(1s)
    move_clock(-5m)
    expect stage_of(tess, id) is :ended and tess.send(Server.stages.seconds_left(id)) == 0
  })
}

test "a contest is over at just the moment that its time is up" {
  end = Moment.epoch() + 1h
  stage = rows.Stage.running(end)
  expect stage.as_of(end - 1ms) == stage and stage.seconds_left(end - 1ms) == 1
  expect stage.as_of(end) is :ended and stage.seconds_left(end + 1h) == 0
}

test "practice is closed to a contest's entrants for just as long as it runs" {
  play(() => {
    SmallContest { tess, ann, party, id, .. } = small_contest()
    (bo, bo_id) = invited("bo")
    nim = add_problem(tess, add_family(tess, "Games"), "Nim")
    gives_up_and_opens(ann, nim)
    question = Seen.of(look_at(ann, party).question)
    starts(tess, id)

    expect ann.send(Server.catalog.mine()) fails e and e.code == "practice_closed"
    expect look_at(ann, nim) fails e and e.code == "practice_closed"
    expect opens(ann, nim) fails e and e.code == "practice_closed"
    expect ann.send(Server.practice.answer(question, "45")) fails e and e.code == "practice_closed"
    expect ann.send(Server.practice.give_up(question)) fails e and e.code == "practice_closed"

    solves(bo, party)
    tess.send(Server.contests.set_entered(id, [bo_id], true))
    expect opens(bo, party) fails e and e.code == "practice_closed"
    expect ann.send(Server.scores.standings()).map(it => it.name) == ["bo"]

    wait(30m)
    expect look_at(ann, nim).solution is not none
    opens(bo, party)
  })
}

test "practice stays closed until the last of a student's contests has ended" {
  play(() => {
    SmallContest { tess, ann, ann_id, party, id } = small_contest()
    ids = [id, planned_contest(tess, "Spring", [ann_id], [party])]
    for it in ids { starts(tess, it) }
    for it in ids {
      expect look_at(ann, party) fails e and e.code == "practice_closed"
      tess.send(Server.stages.end(it))
    }

    solves(ann, party)
  })
}

test "a contest that's held on paper is fixed and kept, and students see nothing of it" {
  play(() => {
    SmallContest { tess, ann, ann_id, party, id } = small_contest()
    bo_id = invited("bo").1
    tess.send(Server.contests.set_entered(id, [bo_id], true))
    tess.send(Server.people.set_disabled(bo_id, true))
    holds_on_paper(tess, id)
    tess.send(Server.people.set_disabled(bo_id, false))
    expect contents_of(tess, id).value.entrant_ids == [ann_id]

    for is_entered in [true, false] {
      expect tess.send(Server.contests.set_entered(id, [bo_id], is_entered)) fails e
        and e.kind is :invalid
    }

    expect tess.send(Server.papers.set_chosen(id, party, false)) fails e and e.kind is :invalid
    expect starts(tess, id) fails e and e.kind is :invalid
    expect deletes(tess, id) fails e and e.kind is :invalid

    expect ann.send(Server.sitting.mine()).is_empty()
    expect desk_of(ann, id) fails e and e.kind is :not_found
    expect sits(ann, id) fails e and e.kind is :not_found
    solves(ann, party)
  })
}

test "recording a contest as held on paper has the same conditions as starting it" {
  play(() => {
    SmallContest { tess, ann, ann_id, party, id } = small_contest()
    expect ann.send(Server.stages.record_on_paper(contents_of(tess, id))) fails e
      and e.kind is :forbidden
    starts(tess, id)
    for unfit in [
      id,
      planned_contest(tess, "Empty", [ann_id], []),
      planned_contest(tess, "Deserted", [], [party]),
    ] {
      expect holds_on_paper(tess, unfit) fails e and e.kind is :invalid
    }
  })
}
