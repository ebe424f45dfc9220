// The rules for names and roles.
import server/members { Members }
import server/saved_state { Tx }
import ../roles { Role }
import ../state { State }

pub fn check_change(before: State, after: State, edit tx: Tx) {
  is_teacher = tx.role >= Role.teacher.rank()

  only_own_name =
    after.names.all_changes(before.names, (member_id, _, _) => member_id == tx.user_id)
  tx.guard_rule("only a teacher can set someone else's name", only_own_name or is_teacher)

  kept_names = tx.keeps_rule(
    "only a teacher can rename anyone",
    is_teacher or after.names.all_old_rows(before.names, _ => false),
  )
  proved require kept_names

  // Whoever could make themselves a teacher could read every solution.
  tx.guard_rule(
    "a teacher can only make someone a student, and an admin gives the other roles",
    tx.members.new_roles().all(given => may_give_role(tx.role, given.role)),
  )

  tx.guard_rule(
    "the list of students follows each change of role",
    roster_follows_roles(after, tx.members),
  )

  tx.guard_rule("a former teacher never becomes a student", tx.members.new_roles().all(given => {
    given.role != Role.student.rank() or not after.former_teachers.has(given.id)
  }))

  kept_former_teachers = tx.keeps_rule(
    "a former teacher is never forgotten",
    after.former_teachers.all_old_rows(before.former_teachers, _ => false),
  )
  proved require kept_former_teachers
}

pub fn may_give_role(own_rank: Int, given_rank: Int) -> Bool {
  own_rank >= Role.admin.rank()
    or (own_rank >= Role.teacher.rank() and given_rank == Role.student.rank())
}

fn roster_follows_roles(db: State, accounts: Members) -> Bool {
  accounts.new_roles().all(given => {
    is_student = accounts.get(given.id) is some(member)
      and member.role == Role.student.rank()
      and not member.disabled
    is_student == (db.enrollments.get(given.id)?.is_current == true)
  })
}
