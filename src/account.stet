// Joining, signing in, and a user's own account.
import calls { Edit }
import server/backend { Password, Session, User }
import ../share/joining { anyone_may_join }
import ./access
import ./account_mail
import ./roles
import ./rows
import ./state { database, State }

pub type UserName = rows.UserName

pub fn name_of(db: State, user_id: Str) -> Text { db.names.get(user_id) else "" }

export query my_name(user: User, db: State) -> Text { name_of(db, user.id) }

pub data Profile { name: UserName, language: rows.Language }

pub fn profile_of(db: State, user_id: Str) -> Profile {
  name = db.names.get(user_id) else fail calls.not_found()
  Profile { name, language: db.languages.get(user_id) else "" }
}

export query my_profile(user: User, db: State) -> Profile { profile_of(db, user.id) }

export mutation change_profile(user: User, edit db: State, change: Edit<Profile>) -> Profile {
  profile = change.over(profile_of(db, user.id))
  db.names.put(user.id, profile.name)
  db.languages.put(user.id, profile.language)
  profile
}

export query is_coach(user: User) -> Bool { access.is_coach(user) }
export query is_admin(user: User) -> Bool { roles.is_admin(user.role) }

// The page calls this twice: the first call mails a code, and the second brings it. Without that, a
// stranger could take someone's address, and be given a role by an admin who goes by it. Their name
// is saved in the transaction that adds them.
export mutation join(
  edit session: Session,
  name: UserName,
  email: Text,
  password: Password,
  code: Text?,
) by anyone {
  safe to repeat

  if not anyone_may_join { fail calls.forbidden("You need an invitation to join.") }
  account_mail.check_can_send()
  backend.sign_up_with_code(edit session, email, password, code, database, (draft, user) => {
    draft.state.names.insert(user.id, name)
  })
}

export mutation sign_in(edit session: Session, email: Text, password: Password) by anyone {
  safe to repeat

  backend.sign_in(edit session, email, password, database)
}

export mutation change_password(
  edit session: Session,
  user: User,
  old_password: Password,
  new_password: Password,
) {
  backend.change_password(edit session, user, old_password, new_password, database, (_, _) => {})
}
