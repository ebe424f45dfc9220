import tasks
import server/scenarios { TestClient, kill, start }
import ./helpers { add_contest, id_of, invited, joined, new_teacher, signed_in }
import ./main { play }
import ./planning
import ./people

with scenarios

fn entered(tess: TestClient, id: Str) -> List<Text> {
  tess.send(Server.planning.plan(id)).entrant_ids
}

test "teachers who tick at the same moment lose no ticks, and count nobody twice" {
  play(() => {
    teachers = [new_teacher(), new_teacher("tom")]
    ids = ["ann", "bo", "cy"].map(name => invited(name).1)
    spring = add_contest(teachers[0])
    simulate(only: [], () => {
      _ = tasks.map_index(
        2,
        i => teachers[i].post_call(
          Server.contests.set_entered(spring, [ids[i], ids[2], ids[2]], true)
        ),
      )
    })

    kill()
    start([])
    expect entered(teachers[0], spring) == ids
  })
}

test "only a current student can be entered, or counts as an entrant" {
  play(() => {
    (admin, _) = (signed_in("admin"), joined("ann"))
    (spring, ann) = (add_contest(admin), id_of(admin, "ann"))
    entering = Server.contests.set_entered(spring, [ann], true)
    expect admin.send(entering) fails e and e.message.contains("isn't a student")
    admin.send(Server.people.let_in(ann))
    admin.send(entering)

    admin.send(Server.people.set_disabled(ann, true))
    expect entered(admin, spring).is_empty()
    admin.send(Server.people.set_disabled(ann, false))
    expect entered(admin, spring) == [ann]
    admin.send(Server.people.set_role(ann, :teacher))
    expect entered(admin, spring).is_empty()
  })
}

test "an invited student can be ticked until their invitation is withdrawn" {
  play(() => {
    tess = new_teacher()
    spring = add_contest(tess)
    tess.send(Server.people.invite("Ann", "ann@example.com", :student))
    expect tess.send(Server.planning.plan(spring)).students.map(it => it.name) == ["Ann"]
    ann_id = id_of(tess, "ann")
    ticking = Server.contests.set_entered(spring, [ann_id], true)
    tess.send(ticking)
    expect entered(tess, spring) == [ann_id]

    tess.send(Server.people.withdraw(ann_id))
    expect tess.send(Server.planning.plan(spring)).students.is_empty()
    expect entered(tess, spring).is_empty()
    expect tess.send(ticking) fails e and e.kind is :not_found
  })
}

test "a contest that another teacher has worked on isn't deleted unseen" {
  play(() => {
    tess = new_teacher()
    spring = add_contest(tess)
    heading = tess.send(Server.contests.list())[0].heading
    seen = Seen.of(Contents { id: spring, heading, entrant_ids: [], paper: [] })
    new_teacher("tom").send(Server.contests.set_entered(spring, [invited("ann").1], true))
    expect tess.send(Server.contests.delete(seen)) fails e and e.code == "changed_elsewhere"
  })
}
