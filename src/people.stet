// What staff and admins do to other people's accounts. Each can change those of a lower rank, and
// admins can also demote or disable each other. Nobody can change their own, so an admin is always
// left.
//
// Nothing here sets a password or an address, since whoever can do that can sign in as anyone, and
// read what's private to them. People choose their own passwords, by a link that's mailed to them.
import server/backend { After, Staff, Tx }
import server/members
import server/password_reset
import server/rules
import ./account
import ./account { UserName }
import ./account_mail
import ./roles
import ./roles { Role }
import ./state { database, State }

// If the role went to whoever joined first, a stranger could take over a new server. If no admin
// can sign in, a new ADMIN_EMAIL adds another, who can then disable the old ones.
pub fn add_first_admin() {
  members.add_admin_from_env_with(
    "ADMIN_EMAIL",
    "ADMIN_PASSWORD",
    database,
    Role.admin.rank(),
    (draft, admin) => { draft.state.names.insert(admin.id, "Admin") },
  )
}

// An earlier release let an admin be disabled and keep their invitations, and didn't save which
// those were. The invited names stay behind unused, since only a coach can remove a name.
pub fn withdraw_older_invitations() {
  everyone = database.members().list().items
  if not everyone.any(it => it.role >= Role.admin.rank() and it.disabled and not it.invited) {
    return
  }

  database.change(rules.no_caller(), (db, tx) => {
    for id in unbacked_invitations(db, tx) {
      members.withdraw_invitation(edit tx, id, members.allowed_by_app(), database)
    }
  })
}

pub data Person {
  key id: Text,
  name: Text,
  email: Text,
  role: Role,
  is_invited: Bool,
  is_disabled: Bool,
  may_change: Bool,
}

export query list(staff: Staff) -> List<Person> {
  database.members().list().items.map(member => Person {
    id: member.id,
    name: account.name_of(database.state(), member.id),
    email: member.name,
    role: roles.with_rank(member.role),
    is_invited: member.invited,
    is_disabled: member.disabled,
    may_change: member.role < staff.role
      or (member.role == staff.role and staff.role >= Role.admin.rank() and member.id != staff.id),
  })
}

// Adds a member, and mails them a link. Until they've used it, inviting them again sends a new one.
// Checking the mail settings needs a port, which a transaction can't use. So this returns `After`,
// and Invitation's `save` is the transaction.
export mutation invite(_: Staff, name: UserName, email: Text, role: Role) -> After<Invitation, ()> {
  account_mail.check_can_send()
  After(Invitation { name, email, role })
}

data Invitation { name: UserName, email: Text, role: Role }

Invitation is backend.Change {
  fn save(self, staff: Staff, edit db: State, edit tx: Tx) {
    if @role is not :trainee { roles.check_at_least(staff.role, :admin) }
    member = password_reset.invite(edit tx, @email, members.as_staff(staff), database)
    give_role(staff, edit db, edit tx, member.id, @role)
    db.names.put(member.id, @name)
  }
}

fn give_role(staff: Staff, edit db: State, edit tx: Tx, id: Str, role: Role) {
  members.set_role(edit tx, id, role.rank(), members.as_staff(staff), database)
  if role is :trainee { db.role_givers.remove(id) } else { db.role_givers.put(id, staff.id) }
}

// Removes someone who hasn't accepted, which ends their link and frees their address.
export mutation withdraw(staff: Staff, edit db: State, edit tx: Tx, id: Text) {
  members.withdraw_invitation(edit tx, id, members.as_staff(staff), database)
  db.names.remove(id)
  db.role_givers.remove(id)
}

export mutation set_role(staff: Staff, edit db: State, edit tx: Tx, id: Text, role: Role) {
  roles.check_at_least(staff.role, :admin)
  was_admin = roles.is_serving_admin(tx.members.get(id))
  give_role(staff, edit db, edit tx, id, role)
  if was_admin and role is not :admin { withdraw_unbacked(staff, edit db, edit tx) }
}

// For someone who has left. They're signed out and can't sign in, and their rows stay.
export mutation set_disabled(
  staff: Staff,
  edit db: State,
  edit tx: Tx,
  id: Text,
  is_disabled: Bool,
) {
  if is_disabled {
    was_admin = roles.is_serving_admin(tx.members.get(id))
    members.disable(edit tx, id, members.as_staff(staff), database)
    if was_admin { withdraw_unbacked(staff, edit db, edit tx) }
  } else {
    members.enable(edit tx, id, members.as_staff(staff), database)
  }
}

// An admin who has just been removed could otherwise get back in by a link that they'd sent.
fn withdraw_unbacked(staff: Staff, edit db: State, edit tx: Tx) {
  for id in unbacked_invitations(db, tx) { withdraw(staff, edit db, edit tx, id) }
}

// Those who are invited as a coach or an admin, unless a serving admin is known to have given that.
fn unbacked_invitations(db: State, tx: Tx) -> List<Text> {
  invited = tx.members.list().items.filter(member => roles.is_invited_as_staff(member))
  invited.map(member => member.id).filter(id => {
    giver_id = db.role_givers.get(id) else return true
    not roles.is_serving_admin(tx.members.get(giver_id))
  })
}
