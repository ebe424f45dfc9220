// Takes one account through generated changes, and checks who may still become a student.
import server/scenarios { TestClient, anonymous, checkpoint, kill, start, wait }
import ./helpers { id_of, mailed_code, signed_in }
import ./main { play }
import ./reset
import ./roles { Role }
import ./people

with scenarios

type Step = give(Role) | invite(Role) | accept | let_in | set_disabled(Bool) | restart
type Steps = List<Step> where it.size <= 12

data Account {
  role: Role,
  has_accepted: Bool = false,
  is_disabled: Bool = false,
  has_taught: Bool = false,
}

// Returns none if the step has to be refused.
fn Account.after(self, step: Step) -> Account? {
  var next = copy self
  if step is :invite(_) | :accept and (@has_accepted or @is_disabled) { return none }
  match step {
    :give(role) | :invite(role) => next.role = role
    :accept => next.has_accepted = true
    :let_in => if @role is :waiting { next.role = :student }
    :set_disabled(is_disabled) => next.is_disabled = is_disabled
    :restart => {}
  }

  if next.has_accepted and next.role is :teacher | :admin { next.has_taught = true }
  if next.has_taught and next.role is :student { none } else { next }
}

fn take_step(admin: TestClient, id: Str, step: Step, role_now: Role) {
  match step {
    :give(role) => admin.send(Server.people.set_role(id, role))
    :invite(role) => admin.send(Server.people.invite("bo", "bo@example.com", role))
    :accept => {
      // Being disabled ends a link, so he's sent a new one, once any earlier mail has gone.
      wait(1m)
      since = checkpoint()
      admin.send(Server.people.invite("bo", "bo@example.com", role_now))
      anonymous().send(Server.reset.set_password(mailed_code("bo", since), "a-password"))
    }
    :let_in => admin.send(Server.people.let_in(id))
    :set_disabled(is_disabled) => admin.send(Server.people.set_disabled(id, is_disabled))
    :restart => {
      kill()
      start([])
    }
  }
}

// After the steps, this tries each way of making a student.
fn expect_agreement(first_role: Role, steps: [Step]) {
  play(() => {
    admin = signed_in("admin")
    admin.send(Server.people.invite("bo", "bo@example.com", first_role))
    id = id_of(admin, "bo")
    var bo = Account { role: first_role }
    for step in steps + [:let_in, :invite(:student), :give(:student), :give(:waiting), :let_in] {
      expected = bo.after(step)
      if expected is some(next) {
        take_step(admin, id, step, bo.role)
        bo = next
      } else {
        expect take_step(admin, id, step, bo.role) fails e and e.kind is :invalid
      }

      shown = admin.send(Server.people.list()).filter(it => it.id == id)
      expect shown.map(it => (it.role, it.is_invited)) == [(bo.role, not bo.has_accepted)]
    }
  })
}

test "whatever is done to an account, it can become a student's just if it has never taught" (
  first_role: Role,
  steps: Steps,
) {
  set_time_limit(2m)
  expect_agreement(first_role, steps)
}

test "that holds for each change of role, before accepting an invitation and after" {
  set_time_limit(2m)
  (first, second) = (Role.all[each(0..4)], Role.all[each(0..4)])
  is_accepted_first = each(true, false)
  expect_agreement(
    first,
    if is_accepted_first { [:accept, :give(second)] } else { [:give(second), :accept] },
  )
}
