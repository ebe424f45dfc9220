import server/scenarios { wait }
import ./helpers {
  SmallContest, add_family, add_problem, content, desk_of, edit_problem, holds_on_paper, invited,
  new_teacher, planned_contest, publishes, race, result_lines, saves, sits, small_contest, starts,
}
import ./main { play }
import ./problems
import ./stages
import ./people

with scenarios

test "results go by place and then name, with the absent last, even after a score of 0" {
  play(() => {
    tess = new_teacher()
    games = add_family(tess, "Games")
    paper = [add_problem(tess, games, "Nim", 4), add_problem(tess, games, "Hex", 3)]
    students = ["flo", "ed", "di", "cy", "bo", "ann"].map(name => invited(name))
    id = planned_contest(tess, "Autumn", students.map(it => it.1), paper)
    starts(tess, id)
    expect result_lines(tess, id).all(line => line.ends_with("absent"))

    for i, typed in [["45", "9"], ["", "45.0"], ["Forty-five", ""], ["", ""]] {
      sits(students[i].0, id)
      for position in 0..2 { saves(students[i].0, id, position, typed[position]) }
    }

    expect result_lines(tess, id) == [
      "1. di 4: Forty-five✓|",
      "1. flo 4: 45✓|9",
      "3. ed 3: |45.0✓",
      "4. cy 0: |",
      "ann absent",
      "bo absent",
    ]

    // Whoever sat it stays, and whoever didn't drops out.
    for i in [0, 5] { tess.send(Server.people.set_disabled(students[i].1, true)) }
    expect result_lines(tess, id)
      == ["1. di 4: Forty-five✓|", "1. flo 4: 45✓|9", "3. ed 3: |45.0✓", "4. cy 0: |", "bo absent"]
  })
}

fn timed_out_with_a_wrong_answer() -> SmallContest {
  small = small_contest()
  starts(small.tess, small.id)
  sits(small.ann, small.id)
  saves(small.ann, small.id, 0, "54")
  expect publishes(small.tess, small.id) fails e and e.kind is :invalid
  wait(30m)
  small
}

test "marks follow the problem's answer until they're published, and only then are they shown" {
  play(() => {
    SmallContest { tess, ann, party, id, .. } = timed_out_with_a_wrong_answer()
    shown = Seen.of(tess.send(Server.results.of_contest(id)).problems)
    expect result_lines(tess, id) == ["1. ann 0: 54"]
    edit_problem(tess, party, it => {
      it.answer = "54"
      it.points = 9
    })

    expect result_lines(tess, id) == ["1. ann 5: 54✓"] and desk_of(ann, id).own_result is none
    expect tess.send(Server.results.publish(id, shown)) fails e and e.code == "changed_elsewhere"

    publishes(tess, id)
    edit_problem(tess, party, it => it.answer = "45")
    expect publishes(tess, id) fails e and e.kind is :invalid
    expect result_lines(tess, id) == ["1. ann 5: 54✓"]
    expect desk_of(ann, id).own_result
      == sitting.OwnResult { marks: [true], score: 5, place: 1, sat_count: 1, practice_points: 9 }
  })
}

test "an answer that's corrected as the results are published doesn't change them unseen" {
  play(() => {
    SmallContest { tess, party, id, .. } = timed_out_with_a_wrong_answer()
    shown = Seen.of(tess.send(Server.results.of_contest(id)).problems)
    correction =
      calls.Edit.of(content("Party"), problems.Content { ..content("Party"), answer: "54" })
    simulate(only: [], () => {
      (is_published, _) = race(
        tess.new_call(Server.results.publish(id, shown)),
        tess.new_call(Server.problems.update(party, correction)),
      )
      expect result_lines(tess, id) == [if is_published { "1. ann 0: 54" } else { "1. ann 5: 54✓" }]
    })
  })
}

test "a student can't see their results while they're in a contest that's running" {
  play(() => {
    SmallContest { tess, ann, ann_id, party, id } = timed_out_with_a_wrong_answer()
    spring = planned_contest(tess, "Spring", [ann_id], [party])
    starts(tess, spring)
    publishes(tess, id)
    expect desk_of(ann, id).own_result is none and desk_of(ann, id).paper is none
    tess.send(Server.stages.end(spring))
    expect desk_of(ann, id).own_result is not none and desk_of(ann, id).paper is not none
  })
}

test "a contest that's planned or held on paper has no results" {
  play(() => {
    SmallContest { tess, id, .. } = small_contest()
    if each(false, true) { holds_on_paper(tess, id) }
    expect result_lines(tess, id) fails e and e.kind is :not_found
    expect tess.send(Server.results.publish(id, Seen.of(List<MarkedProblem>()))) fails e
      and e.kind is :invalid
  })
}
