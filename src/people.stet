// What coaches and admins do to other people's accounts. Each can change those of a lower rank, and
// admins can also demote or disable each other. Nobody can change their own, so an admin is always
// left.
//
// Nothing here sets a password or an address, since whoever can do that can sign in as anyone, and
// read what's private to them. People choose their own passwords, by a link that's mailed to them.
import server/backend { After, Staff, Tx }
import server/members
import server/password_reset
import ./account
import ./account { UserName }
import ./account_mail
import ./roles
import ./roles { Role }
import ./state { database, State }

// If the role went to whoever joined first, a stranger could take over a new server. If no admin
// can sign in, a new ADMIN_EMAIL adds another, who can then disable the old ones.
pub fn add_first_admin() {
  members.add_admin_from_env_with(
    "ADMIN_EMAIL",
    "ADMIN_PASSWORD",
    database,
    Role.admin.rank(),
    (draft, admin) => { draft.state.names.insert(admin.id, "Admin") },
  )
}

pub data Person {
  key id: Text,
  name: Text,
  email: Text,
  role: Role,
  is_invited: Bool,
  is_disabled: Bool,
  may_change: Bool,
}

export query list(staff: Staff) -> List<Person> {
  database.members().list().items.map(member => Person {
    id: member.id,
    name: account.name_of(database.state(), member.id),
    email: member.name,
    role: roles.with_rank(member.role),
    is_invited: member.invited,
    is_disabled: member.disabled,
    may_change: member.role < staff.role
      or (member.role == staff.role and roles.is_admin(staff.role) and member.id != staff.id),
  })
}

// Adds a member, and mails them a link. Until they've used it, inviting them again sends a new one.
// Checking the mail settings needs a port, which a transaction can't use. So this returns `After`,
// and Invitation's `save` is the transaction.
export mutation invite(_: Staff, name: UserName, email: Text, role: Role) -> After<Invitation, ()> {
  account_mail.check_can_send()
  After(Invitation { name, email, role })
}

data Invitation { name: UserName, email: Text, role: Role }

Invitation is backend.Change {
  fn save(self, staff: Staff, edit db: State, edit tx: Tx) {
    if @role is not :trainee { roles.check_at_least(staff.role, :admin) }
    member = password_reset.invite(edit tx, @email, members.as_staff(staff), database)
    give_role(staff, edit db, edit tx, member.id, @role)
    db.names.put(member.id, @name)
  }
}

fn give_role(staff: Staff, edit db: State, edit tx: Tx, id: Str, role: Role) {
  members.set_role(edit tx, id, role.rank(), members.as_staff(staff), database)
  if role is :trainee { db.role_givers.remove(id) } else { db.role_givers.put(id, staff.id) }
}

// Removes someone who hasn't accepted, which ends their link and frees their address.
export mutation withdraw(staff: Staff, edit db: State, edit tx: Tx, id: Text) {
  members.withdraw_invitation(edit tx, id, members.as_staff(staff), database)
  db.names.remove(id)
  db.role_givers.remove(id)
}

export mutation set_role(staff: Staff, edit db: State, edit tx: Tx, id: Text, role: Role) {
  roles.check_at_least(staff.role, :admin)
  change_access(staff, edit db, edit tx, id, :set_role(role))
}

// For someone who has left. They're signed out and can't sign in, and their rows stay.
export mutation set_disabled(
  staff: Staff,
  edit db: State,
  edit tx: Tx,
  id: Text,
  is_disabled: Bool,
) {
  change_access(staff, edit db, edit tx, id, if is_disabled { :disable } else { :enable })
}

type AccessChange = set_role(Role) | disable | enable

// An admin who is removed by this loses the invitations that they gave a role, or they could get
// back in by a link that they'd sent.
fn change_access(staff: Staff, edit db: State, edit tx: Tx, id: Str, change: AccessChange) {
  was_admin = roles.is_serving_admin(tx.members.get(id))
  match change {
    :set_role(role) => give_role(staff, edit db, edit tx, id, role)
    :disable => members.disable(edit tx, id, members.as_staff(staff), database)
    :enable => members.enable(edit tx, id, members.as_staff(staff), database)
  }

  if was_admin and not roles.is_serving_admin(tx.members.get(id)) {
    for invitee_id in orphaned_invitees(db, tx) { withdraw(staff, edit db, edit tx, invitee_id) }
  }
}

// The ids of those who are invited as a coach or an admin, unless a serving admin is known to have
// given them that role.
pub fn orphaned_invitees(db: State, tx: Tx) -> List<Text> {
  invited = tx.members.list().items.filter(member => roles.is_invited_as_staff(member))
  invited.map(member => member.id).filter(id => {
    giver_id = db.role_givers.get(id) else return true
    not roles.is_serving_admin(tx.members.get(giver_id))
  })
}
