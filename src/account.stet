// Signing in, and a user's own account.
import calls
import server/backend { Password, Session, User }
import ./access
import ./roles { Role }
import ./state { database, State }

pub type UserName = state.UserName

pub fn name_of(db: State, user_id: Str) -> Text { db.names.get(user_id) else "" }

pub fn bureau_name_of(db: State, user_id: Str) -> Text? {
  db.bureaus.get(try db.postings.get(user_id))?.name
}

pub data Me { name: Text, role: Role, is_editor: Bool, bureau: Text? }

export query me(user: User, db: State) -> Me {
  Me {
    name: name_of(db, user.id),
    role: roles.with_rank(user.role),
    is_editor: access.is_editor(user.role),
    bureau: bureau_name_of(db, user.id),
  }
}

// Nobody can sign up. No screen calls this, and it only tells whoever does what they need instead.
// allow(unread): Without its parameters, a call would be refused for having unknown fields.
export mutation join(
  edit session: Session,
  name: UserName,
  email: Text,
  password: Password,
  code: Text?,
) by anyone {
  safe to repeat

  claim fails

  fail calls.forbidden("You need an invitation to join.")
}

export mutation sign_in(edit session: Session, email: Text, password: Password) by anyone {
  safe to repeat

  backend.sign_in(edit session, email, password, database)
}

export mutation change_password(
  edit session: Session,
  user: User,
  old_password: Password,
  new_password: Password,
) {
  backend.change_password(edit session, user, old_password, new_password, database, (_, _) => {})
}
