import test_tabs { css, open_tab }
import server/scenarios { TestClient, anonymous, becomes_true, checkpoint }
import ./account { join_by_form, joined, mailed_code, signed_in }
import ./main { play }
import ./people
import ./reset
import ./roles { Role }

// Returns someone whom the admin has invited, and their account's id.
pub fn invited(name: Str, role: Role = :student) -> (TestClient, Text) {
  (admin, since) = (signed_in("admin"), checkpoint())
  admin.send(Server.people.invite(name, "{name}@example.com", role))
  anonymous().send(Server.reset.set_password(mailed_code(name, since), "a-password"))
  (signed_in(name), id_of(admin, name))
}

pub fn id_of(staff: TestClient, name: Str) -> Text {
  everyone = staff.send(Server.people.list())
  copy (everyone.first_where(it => it.email == "{name}@example.com") else panic("not listed")).id
}

test "an admin invites someone as a teacher, demotes them, and disables them"
    with scenarios, test_tabs {
  play(() => {
    (office, since) = (signed_in("admin").open_tab("/account"), checkpoint())
    office.click("People")
    office.type("Their name", "ann")
    office.type("Their email", "ann@example.com")
    office.type("Their role", "teacher")
    office.click("Invite")
    anonymous().send(Server.reset.set_password(mailed_code("ann", since), "a-password"))

    ann = signed_in("ann")
    expect ann.send(Server.people.list()).size == 2
    office.click("Change ann@example.com")
    office.click("Make student")
    expect ann.send(Server.people.list()) fails e and e.kind is :forbidden
    office.click("Change ann@example.com")
    office.click("Disable")
    expect ann.send(Server.people.list()) fails e and e.kind is :signed_out
  })
}

test "a teacher can't give a role, or change their equals or an admin" with scenarios {
  play(() => {
    ((ann, _), _) = (invited("ann", :teacher), invited("bo", :teacher))
    inviting = Server.people.invite("cy", "cy@example.com", :teacher)
    expect ann.send(inviting) fails e and e.kind is :forbidden
    for person in ann.send(Server.people.list()) {
      expect ann.send(Server.people.set_disabled(person.id, true)) fails e and e.kind is :forbidden
    }
  })
}

test "an admin can disable another, even the first, but not themselves" with scenarios {
  play(() => {
    ((ann, ann_id), first) = (invited("ann", :admin), signed_in("admin"))
    ann.send(Server.people.set_disabled(id_of(ann, "admin"), true))
    expect first.send(Server.people.list()) fails e and e.kind is :signed_out
    expect ann.send(Server.people.set_disabled(ann_id, true)) fails e and e.kind is :forbidden
  })
}

test "someone who joins waits until a teacher lets them in" with scenarios, test_tabs {
  play(() => {
    ((tess, _), newcomer) = (invited("tess", :teacher), open_tab("/"))
    join_by_form(newcomer, "ann")
    expect newcomer.is_visible("Nearly there")
    office = tess.open_tab("/people")
    expect office.texts(css(".waiting")) == ["1 waiting"]
    office.click("Let in ann@example.com")
    expect office.count(css(".waiting")) == 0
    expect becomes_true(15s, () => not newcomer.is_visible("Nearly there"))
    expect signed_in("ann").send(Server.account.me()).role is :student
  })
}

test "nobody lets themselves or a classmate in, and letting in never demotes" with scenarios {
  play(() => {
    (admin, mal, (bo, _)) = (signed_in("admin"), joined("mal"), invited("bo"))
    for caller in [mal, bo] {
      expect caller.send(Server.people.let_in(id_of(admin, "mal"))) fails e and e.kind is :forbidden
    }

    (tess, tess_id) = invited("tess", :teacher)
    admin.send(Server.people.let_in(tess_id))
    expect tess.send(Server.account.me()).role is :teacher
  })
}

test "a student who has been made a teacher can't be made a student again" with scenarios {
  play(() => {
    (admin, (bo, bo_id)) = (signed_in("admin"), invited("bo"))
    admin.send(Server.people.set_role(bo_id, :teacher))
    expect admin.send(Server.people.set_role(bo_id, :student)) fails e and e.kind is :invalid
    expect bo.send(Server.account.me()).role is :teacher
  })
}
