import calls { Seen }
import tasks
import server/scenarios { TestClient, kill, start }
import ./helpers {
  SmallContest, edit_problem, gives_up, look_at, publishes, result_lines, saves, sits,
  small_contest, solves, starts,
}
import ./main { play }
import ./people
import ./practice
import ./results
import ./scores
import ./stages
import ./account

with scenarios

fn answers_party(small: SmallContest, id: Str) {
  starts(small.tess, id)
  sits(small.ann, id)
  saves(small.ann, id, 0, "45")
  small.tess.send(Server.stages.end(id))
}

// Ann has answered Party rightly, in a contest that has ended.
fn ended_contest() -> SmallContest {
  small = small_contest()
  answers_party(small, small.id)
  small
}

fn totals(who: TestClient) -> List<Int> { who.send(Server.scores.standings()).map(it => it.points) }

test "a right answer is solved once it's published, for what the problem is then worth" {
  play(() => {
    SmallContest { tess, ann, party, id, .. } = ended_contest()
    edit_problem(tess, party, it => it.points = 9)
    expect totals(ann) == [] and look_at(ann, party).progress is :untried
    publishes(tess, id)
    expect totals(ann) == [9] and look_at(ann, party).progress == :solved(9)
    expect look_at(ann, party).solution is none and not look_at(ann, party).has_seen_family
  })
}

test "someone who has solved the problem gets no more, and giving up stays for good" {
  play(() => {
    SmallContest { tess, ann, party, id, .. } = ended_contest()
    is_solved = each(true, false)
    if is_solved { solves(ann, party) } else { gives_up(ann, party) }
    edit_problem(tess, party, it => it.points = 9)
    publishes(tess, id)
    expect result_lines(tess, id) == ["1. ann 5: 45✓"]
    expect look_at(ann, party).progress == if is_solved { :solved(5) } else { :gave_up }
  })
}

test "someone who isn't a student at publishing comes back with the points" {
  play(() => {
    SmallContest { tess, ann, ann_id, id, .. } = ended_contest()
    admin = account.signed_in("admin")
    admin.send(Server.people.set_role(ann_id, :waiting))
    publishes(tess, id)
    expect totals(tess) == []
    admin.send(Server.people.set_role(ann_id, :student))
    expect totals(ann) == [5]
  })
}

test "if a student gives up as the contest is published, just one of those counts" {
  play(() => {
    SmallContest { tess, ann, party, id, .. } = ended_contest()
    publishing =
      Server.results.publish(id, Seen.of(tess.send(Server.results.of_contest(id)).problems))
    giving_up = Server.practice.give_up(Seen.of(look_at(ann, party).question))
    simulate(only: [], () => {
      replies = tasks.map_index(2, i => {
        if i == 0 { ann.post_call(giving_up) } else { tess.post_call(publishing) }
      })

      expect replies[1].status() == 200
      expect look_at(ann, party).progress
        == if replies[0].status() == 200 { :gave_up } else { :solved(5) }
    })
  })
}

test "whatever crashes, the points are added just if the contest is published" {
  play(() => {
    SmallContest { tess, ann, id, .. } = ended_contest()
    publishing =
      Server.results.publish(id, Seen.of(tess.send(Server.results.of_contest(id)).problems))
    is_confirmed = simulate(() => not (tess.send(publishing) fails _))
    kill()
    start([])
    is_published = helpers.stage_of(tess, id) is :published
    expect is_published or not is_confirmed
    expect totals(ann) == if is_published { [5] } else { [] }
  })
}
