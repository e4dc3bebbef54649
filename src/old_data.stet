// A repair for data that an earlier release saved. That release didn't save who gave a role, and it
// let an admin be disabled and keep their invitations.
import server/members
import server/rules
import ./people
import ./roles
import ./state { database }

// If an admin is disabled, this withdraws each invitation for a coach or an admin that may be
// theirs. It runs at every start, since nothing records that it has been done. In later data it
// finds none, because `people.change_access` has already withdrawn them.
pub fn repair_invitations() {
  everyone = database.members().list().items
  if not everyone.any(it => roles.is_admin(it.role) and it.disabled and not it.invited) { return }

  // Nobody is signed in as the server starts, so there's no admin whose permission this could use,
  // and it needs `allowed_by_app`. Nor can it remove the invited names, which takes a coach, so
  // those stay behind unused.
  database.change(rules.no_caller(), (db, tx) => {
    for id in people.orphaned_invitees(db, tx) {
      members.withdraw_invitation(edit tx, id, members.allowed_by_app(), database)
    }
  })
}
