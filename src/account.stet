// Signing in, and a user's own account.
import calls
import server/backend { Password, Session, User }
import server/members { Members }
import ./roles { Role }
import ./state { database, State }

pub type UserName = state.UserName

pub fn name_of(db: State, user_id: Str) -> Text { db.names.get(user_id) else "" }

// Someone who has been invited joins by choosing a password.
pub fn has_joined(accounts: Members, user_id: Str) -> Bool {
  accounts.get(user_id)?.invited == false
}

export query my_name(user: User, db: State) -> Text { name_of(db, user.id) }

export query is_dispatcher(user: User) -> Bool { user.role >= Role.dispatcher.rank() }
export query is_admin(user: User) -> Bool { user.role >= Role.admin.rank() }

// People join by the link in an invitation, which reset.stet takes. This only tells anyone else so.
// allow(unread): Without its parameters, their call would be refused as malformed instead.
export mutation join(name: UserName, email: Text, password: Password, code: Text?) by anyone {
  safe to repeat

  fail calls.forbidden("You need an invitation to join.")
}

export mutation sign_in(edit session: Session, email: Text, password: Password) by anyone {
  safe to repeat

  backend.sign_in(edit session, email, password, database)
}

export mutation change_password(
  edit session: Session,
  user: User,
  old_password: Password,
  new_password: Password,
) {
  backend.change_password(edit session, user, old_password, new_password, database, (_, _) => {})
}
