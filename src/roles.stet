// Each account has one role, which is saved as its rank (`user.role`). An export that takes `Staff`
// in place of `User` refuses anyone whose rank is below a leader's.
import calls
import server/members { Member }

// Whoever signs up is `waiting` until a leader lets them in.
pub type Role = waiting | student | leader | admin

// The gap is for roles that are added later, since a saved rank can't change its meaning.
pub table Role.rank(self) -> Int {
  :waiting => 0
  :student => 1
  :leader  => 2
  :admin   => 5
}

// Many claims compare ranks, and would say little if two roles shared one. A sign-up gets rank 0.
claim 0 == Role.waiting.rank() < Role.student.rank() < Role.leader.rank() < Role.admin.rank()

pub fn with_rank(rank: Int) -> Role {
  Role.all.filter(role => role.rank() <= rank).max_by(role => role.rank()) else :waiting
}

pub fn check_at_least(rank: Int, least: Role) {
  if rank < least.rank() { fail calls.forbidden("You aren't allowed to do that.") }
}

pub fn may_play(member: Member) -> Bool {
  member.role >= Role.student.rank() and not member.disabled and not member.invited
}
