// Signing in, and a user's own account.
import server/backend { Password, Session, User }
import ./roles
import ./state { State, database }

pub fn name_of(db: State, user_id: Str) -> Text { db.names.get(user_id) else "" }

pub data Me { name: Text, is_editor: Bool }

// This is none for a visitor.
export query me(user: User?, db: State) -> Me? by anyone {
  user.map(it => Me { name: name_of(db, it.id), is_editor: roles.with_rank(it.role) is :editor })
}

export query my_name(user: User, db: State) -> Text { name_of(db, user.id) }

export mutation sign_in(edit session: Session, email: Text, password: Password) by anyone {
  safe to repeat

  backend.sign_in(edit session, email, password, database)
}

export mutation change_password(
  edit session: Session,
  user: User,
  old_password: Password,
  new_password: Password,
) {
  backend.change_password(edit session, user, old_password, new_password, database, (_, _) => {})
}
