import calls { Seen }
import server/scenarios { TestClient, kill, move_clock, start, wait }
import ./helpers {
  SmallContest, deletes, desk_of, edit_problem, gives_up, holds_with_answer, look_at,
  planned_contest, publishes, race, result_lines, signed_in, small_contest, solves, stage_of,
  starts,
}
import ./main { play }
import ./people
import ./practice
import ./results
import ./scores
import ./stages

with scenarios

fn ended_with_a_right_answer() -> SmallContest {
  small = small_contest()
  holds_with_answer(small.tess, small.ann, small.id, "45")
  small
}

fn totals(who: TestClient) -> List<Int> { who.send(Server.scores.standings()).map(it => it.points) }

fn added(who: TestClient, id: Str) -> Int? { desk_of(who, id).own_result?.practice_points }

test "a right answer is solved once it's published, for what the problem is then worth" {
  play(() => {
    SmallContest { tess, ann, party, id, .. } = ended_with_a_right_answer()
    edit_problem(tess, party, it => it.points = 9)
    expect totals(ann) == [] and look_at(ann, party).progress is :untried
    publishes(tess, id)
    expect totals(ann) == [9] and look_at(ann, party).progress == :solved(9) and added(ann, id) == 9
    expect look_at(ann, party).solution is none and not look_at(ann, party).has_seen_family
  })
}

test "someone who has solved the problem gets no more, and giving up stays for good" {
  play(() => {
    SmallContest { tess, ann, party, id, .. } = ended_with_a_right_answer()
    is_solved = each(true, false)
    if is_solved { solves(ann, party) } else { gives_up(ann, party) }
    edit_problem(tess, party, it => it.points = 9)
    publishes(tess, id)
    expect result_lines(tess, id) == ["1. ann 5: 45✓"] and added(ann, id) == 0
    expect look_at(ann, party).progress == if is_solved { :solved(5) } else { :gave_up }
  })
}

test "someone who isn't a student at publishing comes back with the points" {
  play(() => {
    SmallContest { tess, ann, ann_id, id, .. } = ended_with_a_right_answer()
    admin = signed_in("admin")
    admin.send(Server.people.set_role(ann_id, :waiting))
    publishes(tess, id)
    expect totals(tess) == []
    admin.send(Server.people.set_role(ann_id, :student))
    expect totals(ann) == [5]
  })
}

test "if a student gives up as the contest is published, just one of those counts" {
  play(() => {
    SmallContest { tess, ann, party, id, .. } = ended_with_a_right_answer()
    publishing =
      Server.results.publish(id, Seen.of(tess.send(Server.results.of_contest(id)).problems))
    giving_up = Server.practice.give_up(Seen.of(look_at(ann, party).question))
    simulate(only: [], () => {
      (is_given_up, is_published) = race(ann.new_call(giving_up), tess.new_call(publishing))
      expect is_published
      expect look_at(ann, party).progress == if is_given_up { :gave_up } else { :solved(5) }
    })
  })
}

test "whatever crashes, the points are added just if the contest is published" {
  play(() => {
    SmallContest { tess, ann, id, .. } = ended_with_a_right_answer()
    publishing =
      Server.results.publish(id, Seen.of(tess.send(Server.results.of_contest(id)).problems))
    is_confirmed = simulate(() => not (tess.send(publishing) fails _))
    kill()
    start([])
    is_published = stage_of(tess, id) is :published
    expect is_published or not is_confirmed
    expect totals(ann) == if is_published { [5] } else { [] }
  })
}

// ## While another contest runs

fn starts_another(small: SmallContest) -> Text {
  id = planned_contest(small.tess, "Spring", [small.ann_id], [small.party])
  starts(small.tess, id)
  id
}

type Ending = by_teacher | in_time | in_an_outage | by_deletion

test "an entrant of a running contest gets the points when it stops, as they were at publishing" {
  play(() => {
    small = ended_with_a_right_answer()
    SmallContest { tess, ann, party, id, .. } = small
    spring = starts_another(small)
    publishes(tess, id)
    edit_problem(tess, party, it => {
      it.answer = "54"
      it.points = 9
      it.is_posted = false
    })

    expect totals(ann) == []
    match each(Ending.by_teacher, :in_time, :in_an_outage, :by_deletion) {
      :by_teacher => tess.send(Server.stages.end(spring))
      :in_time => wait(30m + 1s)
      :in_an_outage => {
        kill()
        wait(1h)
        start([])
        wait(1s)
      }
      :by_deletion => deletes(tess, spring)
    }

    expect totals(ann) == [5]
  })
}

test "the points wait for the last of a student's contests, and are only earned once" {
  play(() => {
    small = ended_with_a_right_answer()
    SmallContest { tess, ann, ann_id, party, id } = small
    winter = planned_contest(tess, "Winter", [ann_id], [party])
    holds_with_answer(tess, ann, winter, "45")
    spring = starts_another(small)
    publishes(tess, id)
    edit_problem(tess, party, it => it.points = 9)
    publishes(tess, winter)

    summer = starts_another(small)
    tess.send(Server.stages.end(spring))
    expect totals(ann) == []
    tess.send(Server.stages.end(summer))
    expect totals(ann) == [5] and added(ann, id) == 5 and added(ann, winter) == 0
  })
}

test "points that are about to be paid can't be given up, or earned afresh" {
  play(() => {
    small = ended_with_a_right_answer()
    SmallContest { tess, ann, party, id, .. } = small
    question = Seen.of(look_at(ann, party).question)
    _ = starts_another(small)
    publishes(tess, id)

    // The time is up, but the job that saves that is still asleep.
    move_clock(30m)
    reply = if each(true, false) {
      ann.post_call(Server.practice.give_up(question))
    } else {
      ann.post_call(Server.practice.answer(question, "45"))
    }

    expect reply.text_at("message") == "You've already solved this problem, in a contest."
    wait(30m + 1s)
    expect totals(ann) == [5]
  })
}

test "if one contest is published as another ends, the points arrive in either order" {
  play(() => {
    small = ended_with_a_right_answer()
    SmallContest { tess, ann, id, .. } = small
    spring = starts_another(small)
    publishing =
      Server.results.publish(id, Seen.of(tess.send(Server.results.of_contest(id)).problems))
    simulate(only: [], () => {
      (is_published, is_ended) =
        race(tess.new_call(publishing), tess.new_call(Server.stages.end(spring)))
      expect is_published and is_ended and totals(ann) == [5]
    })
  })
}
