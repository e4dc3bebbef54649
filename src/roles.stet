// Each account has one role, which is saved as its rank (`user.role`). An export that takes `Staff`
// in place of `User` refuses anyone whose rank is below a coach's.
import calls
import server/members { Member }

pub type Role = trainee | coach | admin

// These ranks are saved, so they can't be renumbered.
pub table Role.rank(self) -> Int {
  :trainee => 0
  :coach   => 1
  :admin   => 5
}

pub fn with_rank(rank: Int) -> Role {
  Role.all.filter(role => role.rank() <= rank).max_by(role => role.rank()) else :trainee
}

pub fn check_at_least(rank: Int, least: Role) {
  if rank < least.rank() { fail calls.forbidden("You aren't allowed to do that.") }
}

pub fn is_admin(rank: Int) -> Bool { rank >= Role.admin.rank() }

// Whether they've accepted an admin's role, and aren't disabled.
pub fn is_serving_admin(member: Member?) -> Bool {
  member is some(it) and is_admin(it.role) and not it.invited and not it.disabled
}

// Whether their link would make them a coach or an admin.
pub fn is_invited_as_staff(member: Member?) -> Bool {
  member is some(it) and it.invited and it.role >= Role.coach.rank()
}
