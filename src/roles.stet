// Each account has one role, which is saved as its rank (`user.role`). An export that takes `Staff`
// in place of `User` refuses anyone below a teacher.
import calls

// Everyone who joins by themselves waits for a teacher to let them in.
pub type Role = waiting | student | teacher | admin

// The gap is for roles that are added later, since a saved rank can't change its meaning.
pub table Role.rank(self) -> Int {
  :waiting => 0
  :student => 1
  :teacher => 2
  :admin   => 5
}

// The other claims go by rank, so they'd all hold if a newcomer had a student's.
claim Role.waiting.rank() < Role.student.rank() < Role.teacher.rank() < Role.admin.rank()
claim Role.waiting.rank() == 0  // A new account starts with this rank.

pub fn with_rank(rank: Int) -> Role {
  Role.all.filter(role => role.rank() <= rank).max_by(role => role.rank()) else :waiting
}

pub fn check_at_least(rank: Int, least: Role) {
  if rank < least.rank() { fail calls.forbidden("You aren't allowed to do that.") }
}
