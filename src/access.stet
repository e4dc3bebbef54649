// Who may see and do what. An export that's only for coaches takes `Staff`, and the rest ask here.
import server/backend { User }
import ./roles { Role }

pub fn is_coach(user: User) -> Bool {
  claim result == (user.role >= 1)

  user.role >= Role.coach.rank()
}
