import server/scenarios { kill, start, wait }
import ./contests
import ./helpers {
  SmallContest, add_family, add_problem, contents_of, deletes, desk_of, invited, planned_contest,
  race, saved_answers, saves, sits, small_contest, starts,
}
import ./main { play }
import ./stages

with scenarios

test "an entrant sees a contest once it starts, and its paper once they've opened it" {
  play(() => {
    SmallContest { tess, ann, ann_id, party, .. } = small_contest()
    nim = add_problem(tess, add_family(tess, "Games"), "Nim", 4, is_posted: false)
    id = planned_contest(tess, "Spring", [ann_id], [nim, party])
    expect ann.send(Server.sitting.mine()).is_empty()
    expect sits(ann, id) fails e and e.kind is :not_found

    starts(tess, id)
    wait(10m)
    expect ann.send(Server.sitting.mine()).map(it => "{it.title} {it.seconds_left} {it.has_sat}")
      == ["Spring 1200 false"]
    expect desk_of(ann, id).paper is none
    expect saves(ann, id, 0, "45") fails e and e.message == "Open the paper first."

    for _ in 0..2 { sits(ann, id) }
    expect (desk_of(ann, id).paper else []).map(it => it.points) == [4, 5]
    sent = ann.post_call(Server.sitting.desk(id))
    expect not ["Nim", "Games", "Party", nim, party, "forty-five", "trick"].any(
      it => sent.contains(it)
    )
    expect deletes(tess, id) fails e and e.message.contains("have sat this contest")
  })
}

test "another student is refused just as for a contest that doesn't exist" {
  play(() => {
    (SmallContest { tess, id, .. }, (ed, _)) = (small_contest(), invited("ed"))
    starts(tess, id)
    expect ed.send(Server.sitting.mine()).is_empty()
    expect desk_of(ed, "nothing") fails usual
      and usual.kind is :not_found
      and desk_of(ed, id) fails when_reading
      and when_reading == usual
      and sits(ed, id) fails when_opening
      and when_opening == usual
  })
}

test "an answer can be changed or cleared until the end, and read after it" {
  play(() => {
    SmallContest { tess, ann, id, .. } = small_contest()
    starts(tess, id)
    sits(ann, id)
    longest = "é".repeat(100)
    for (typed, saved) in [("80", "80"), (longest, longest), (" ", ""), ("", ""), ("90", "90")] {
      saves(ann, id, 0, typed)
      expect saved_answers(ann, id) == [saved]
    }

    valid = ann.new_call(Server.sitting.save_answer(id, 0, Edit<AnswerOrBlank>.of("90", longest)))
    too_long = scenarios.Call { ..valid, body: valid.body.replace(longest, "{longest}e") }
    expect too_long.send().text_at("message") == "Keep your answer to 100 characters."
    for position in [-1, 1] {
      expect saves(ann, id, position, "45") fails e and e.kind is :invalid
    }

    if each(true, false) { wait(30m) } else { tess.send(Server.stages.end(id)) }
    expect saves(ann, id, 0, "") fails e and e.message == "This contest has ended."
    expect saved_answers(ann, id) == ["90"]
  })
}

test "a student can sit two contests at once, but not reread one while the other runs" {
  play(() => {
    SmallContest { tess, ann, ann_id, party, id } = small_contest()
    spring = planned_contest(tess, "Spring", [ann_id], [party])
    for (contest, typed) in [(id, "1"), (spring, "2")] {
      starts(tess, contest)
      sits(ann, contest)
      saves(ann, contest, 0, typed)
    }

    expect saved_answers(ann, id) == ["1"]
    tess.send(Server.stages.end(id))
    expect desk_of(ann, id).paper is none and saved_answers(ann, spring) == ["2"]
  })
}

test "an answer that races the end is saved just if it's accepted" {
  play(() => {
    SmallContest { tess, ann, id, .. } = small_contest()
    starts(tess, id)
    sits(ann, id)
    saving = Server.sitting.save_answer(id, 0, Edit<AnswerOrBlank>.of("", "45"))
    simulate(only: [], () => {
      (is_saved, is_ended) = race(ann.new_call(saving), tess.new_call(Server.stages.end(id)))
      expect is_ended
      expect saved_answers(ann, id) == [if is_saved { "45" } else { "" }]
    })
  })
}

test "if a paper is opened and its contest deleted at the same moment, just one happens" {
  play(() => {
    SmallContest { tess, ann, id, .. } = small_contest()
    starts(tess, id)
    deleting = Server.contests.delete(contents_of(tess, id))
    simulate(only: [], () => {
      (is_sat, is_deleted) =
        race(ann.new_call(Server.sitting.open_paper(id)), tess.new_call(deleting))
      expect is_sat != is_deleted
      expect ann.send(Server.sitting.mine()).map(it => it.has_sat)
        == if is_sat { [true] } else { [] }
    })
  })
}

test "whatever crashes, an answer that was confirmed stays saved" {
  play(() => {
    SmallContest { tess, ann, id, .. } = small_contest()
    starts(tess, id)
    sits(ann, id)
    saving = Server.sitting.save_answer(id, 0, Edit<AnswerOrBlank>.of("", "45"))
    is_confirmed = simulate(() => not (ann.send(saving) fails _))
    kill()
    start([])
    saved = saved_answers(ann, id)
    expect saved == ["45"] or (saved == [""] and not is_confirmed)
  })
}
