// Signing in, and a user's own account.
import calls { Edit }
import server/backend { Password, Session, User }
import ./access
import ./state { database, State }

pub type UserName = state.UserName

pub fn name_of(db: State, user_id: Str) -> Text { db.names.get(user_id) else "" }

pub fn supervisor_name(db: State, user_id: Str) -> Text? {
  db.names.get(try db.supervisors.get(user_id))
}

fn own_name(db: State, user: User) -> UserName {
  db.names.get(user.id) else panic("every account has a name")
}

pub data Me { id: Text, name: UserName, is_supervisor: Bool, is_admin: Bool }

export query me(user: User, db: State) -> Me {
  Me {
    id: user.id,
    name: own_name(db, user),
    is_supervisor: access.is_supervisor(user.role),
    is_admin: access.is_admin(user.role),
  }
}

export mutation rename(user: User, edit db: State, name: Edit<UserName>) -> UserName {
  chosen = name.over(own_name(db, user))
  db.names.put(user.id, chosen)
  chosen
}

// Everyone with an account sees when the others are due back, so people only join by invitation.
// The page never calls this. It's here so that a request to join is told why it's refused.
export mutation join(
  edit _session: Session,
  name: UserName,
  email: Text,
  password: Password,
  code: Text?,
) by anyone {
  safe to repeat

  // Without these fields, such a request would only be told that they're unknown.
  _ = (name, email, password, code)
  fail calls.forbidden("You need an invitation to join.")
}

export mutation sign_in(edit session: Session, email: Text, password: Password) by anyone {
  safe to repeat

  backend.sign_in(edit session, email, password, database)
}

export mutation change_password(
  edit session: Session,
  user: User,
  old_password: Password,
  new_password: Password,
) {
  backend.change_password(edit session, user, old_password, new_password, database, (_, _) => {})
}
