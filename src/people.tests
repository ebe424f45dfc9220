import sim
import tasks
import test_tabs { css, open_tab }
import server/scenarios { anonymous, becomes_true, checkpoint, kill, start, wait }
import ./helpers {
  add_family, add_problem, id_of, invited, join_by_form, joined, look_at, mailed_code, new_teacher,
  sign_in_by_form, signed_in, solves, table_rows,
}
import ./main { play }
import ./people
import ./reset
import ./roles { Role }

const has_taught = "Someone who has been a teacher or an admin could read every solution, so they can't become a student. You can disable them instead."

test "an admin invites someone as a teacher, can't make them a student, and disables them"
    with scenarios, test_tabs {
  play(() => {
    (office, since) = (signed_in("admin").open_tab("/account"), checkpoint())
    office.click("People")
    office.type("Their name", "ann")
    office.type("Their email", "ann@example.com")
    office.type("Their role", "teacher")
    office.click("Invite")
    anonymous().send(Server.reset.set_password(mailed_code("ann", since), "a-password"))

    ann = signed_in("ann")
    expect ann.send(Server.people.list()).size == 2
    office.click("Change ann@example.com")
    office.click("Make student")
    expect office.has_text(css("body"), has_taught)
    expect ann.send(Server.account.me()).role is :teacher
    signed_in("admin").send(Server.people.set_role(id_of(ann, "ann"), :waiting))
    expect ann.send(Server.people.list()) fails e and e.kind is :forbidden
    office.click("Change ann@example.com")
    office.click("Disable")
    expect ann.send(Server.people.list()) fails e and e.kind is :signed_out
  })
}

test "a teacher can't give a role, or change their equals or an admin" with scenarios {
  play(() => {
    ((ann, _), _) = (invited("ann", :teacher), invited("bo", :teacher))
    inviting = Server.people.invite("cy", "cy@example.com", :teacher)
    expect ann.send(inviting) fails e and e.kind is :forbidden
    for person in ann.send(Server.people.list()) {
      expect ann.send(Server.people.set_disabled(person.id, true)) fails e and e.kind is :forbidden
    }
  })
}

test "an admin can disable another, even the first, but not themselves" with scenarios {
  play(() => {
    ((ann, ann_id), first) = (invited("ann", :admin), signed_in("admin"))
    ann.send(Server.people.set_disabled(id_of(ann, "admin"), true))
    expect first.send(Server.people.list()) fails e and e.kind is :signed_out
    expect ann.send(Server.people.set_disabled(ann_id, true)) fails e and e.kind is :forbidden
  })
}

test "someone who joins waits until a teacher lets them in" with scenarios, test_tabs {
  play(() => {
    ((tess, _), newcomer) = (invited("tess", :teacher), open_tab("/"))
    join_by_form(newcomer, "ann")
    expect newcomer.is_visible("Nearly there")
    office = tess.open_tab("/people")
    expect office.texts(css(".waiting")) == ["1 waiting"]
    office.click("Let in ann@example.com")
    expect office.count(css(".waiting")) == 0
    expect becomes_true(15s, () => not newcomer.is_visible("Nearly there"))
    expect signed_in("ann").send(Server.account.me()).role is :student
  })
}

test "someone who is turned away is disabled, and waits again once they're enabled"
    with scenarios, test_tabs {
  play(() => {
    (tess, _) = (new_teacher(), joined("mal"))
    office = tess.open_tab("/people")
    expect office.texts(css(".waiting")) == ["1 waiting"]
    office.click("Turn away mal@example.com")
    expect office.count(css(".waiting")) == 0 and not office.is_visible("Waiting to be let in")
    expect table_rows(office).has("mal|mal@example.com|waiting Disabled|")

    office.click("Change mal@example.com")
    office.click("Enable")
    expect office.texts(css(".waiting")) == ["1 waiting"]
      and office.is_visible("Waiting to be let in")
    newcomer = open_tab("/")
    sign_in_by_form(newcomer, "mal", "a-password")
    expect newcomer.is_visible("Nearly there")
  })
}

test "nobody lets themselves or a classmate in, and letting in never demotes" with scenarios {
  play(() => {
    (admin, mal, (bo, _)) = (signed_in("admin"), joined("mal"), invited("bo"))
    for caller in [mal, bo] {
      expect caller.send(Server.people.let_in(id_of(admin, "mal"))) fails e and e.kind is :forbidden
    }

    (tess, tess_id) = invited("tess", :teacher)
    admin.send(Server.people.let_in(tess_id))
    expect tess.send(Server.account.me()).role is :teacher
  })
}

test "a student who has been made a teacher can't be made a student again" with scenarios {
  play(() => {
    (admin, (bo, bo_id)) = (signed_in("admin"), invited("bo"))
    admin.send(Server.people.set_role(bo_id, :teacher))
    demoting = Server.people.set_role(bo_id, :student)
    expect admin.send(demoting) fails e and e.kind is :invalid and e.message == has_taught
    expect bo.send(Server.account.me()).role is :teacher

    kill()
    start([])
    expect admin.send(demoting) fails e and e.message == has_taught
    for is_disabled in [true, false] {
      admin.send(Server.people.set_disabled(bo_id, is_disabled))
      expect admin.send(demoting) fails e and e.message == has_taught
    }

    admin.send(Server.people.set_role(bo_id, :waiting))
    expect admin.send(Server.people.let_in(bo_id)) fails e and e.message == has_taught
    for role in [Role.admin, :teacher] {
      admin.send(Server.people.set_role(bo_id, role))
      expect signed_in("bo").send(Server.account.me()).role == role
    }
  })
}

test "someone who is invited as a teacher by mistake can be made a student before accepting"
    with scenarios {
  play(() => {
    (admin, since) = (signed_in("admin"), checkpoint())
    party = add_problem(admin, add_family(admin, "Handshakes"), "Party")
    admin.send(Server.people.invite("cy", "cy@example.com", :teacher))
    admin.send(Server.people.set_role(id_of(admin, "cy"), :student))
    anonymous().send(Server.reset.set_password(mailed_code("cy", since), "a-password"))
    cy = signed_in("cy")
    solves(cy, party)
    expect look_at(cy, party).progress == :solved(5)
  })
}

test "an invited teacher who accepts while being made a student doesn't both teach and study"
    with scenarios {
  play(() => {
    (admin, since) = (signed_in("admin"), checkpoint())
    admin.send(Server.people.invite("cy", "cy@example.com", :teacher))
    (cy_id, code) = (id_of(admin, "cy"), mailed_code("cy", since))
    simulate(only: [], () => {
      delay = 1ms * Sim.below(200)
      (could_teach, is_demoted) = tasks.all(
        () => {
          anonymous().send(Server.reset.set_password(code, "a-password"))
          signed_in("cy").post_call(Server.people.list()).status() == 200
        },
        () => {
          wait(delay)
          admin.post_call(Server.people.set_role(cy_id, :student)).status() == 200
        },
      )

      expect not (could_teach and is_demoted)
      expect signed_in("cy").send(Server.account.me()).role
        == if is_demoted { :student } else { :teacher }
    })
  })
}

test "an admin is asked before making a student or a newcomer a teacher or an admin"
    with scenarios, test_tabs {
  (role, noun) = each((Role.teacher, "a teacher"), (Role.admin, "an admin"))
  first_role = each(Role.student, :waiting)
  play(() => {
    (bo, _) = invited("bo", first_role)
    office = signed_in("admin").open_tab("/people")
    for (choice, role_after) in [("Cancel", first_role), ("Change their role", role)] {
      office.click("Change bo@example.com")
      office.click("Make {role.name}")
      expect office.is_visible("Make bo (bo@example.com) {noun}?")
      expect office.has_text(css("dialog"), "This can't be undone.")
      office.click(choice)
      expect bo.send(Server.account.me()).role == role_after
    }
  })
}
