// Signing in, and a user's own account. The only ways to get an account are in people.stet: a
// keeper's invitation, and the settings that add the first keeper.
import calls { Edit }
import server/backend { Password, Session, Staff, User }
import ../share/words { Name }
import ./roles
import ./state { database, State }

pub fn name_of(db: State, user_id: Str) -> Name {
  db.names.get(user_id) else panic("an account is saved with its name")
}

pub data Me { name: Name, is_keeper: Bool }

export query me(user: User, db: State) -> Me {
  Me { name: name_of(db, user.id), is_keeper: roles.is_keeper(user.role) }
}

export mutation rename(user: User, edit db: State, change: Edit<Name>) -> Name {
  name = change.over(name_of(db, user.id))
  db.names.put(user.id, name)
  name
}

// The keeper's screens await this, so that a potter isn't shown a form that they can't send.
export query check_keeper(_: Staff) -> Bool { true }

// Nobody joins by themselves. The page never calls this, and it only tells a direct caller so.
export mutation join(name: Name, email: Text, password: Password, code: Text?) by anyone {
  safe to repeat

  _ = (name, email, password, code)  // Without these, a caller would be told of an unknown field.
  fail calls.forbidden("You need an invitation to join.")
}

export mutation sign_in(edit session: Session, email: Text, password: Password) by anyone {
  safe to repeat

  backend.sign_in(edit session, email, password, database)
}

export mutation change_password(
  edit session: Session,
  user: User,
  old_password: Password,
  new_password: Password,
) {
  backend.change_password(edit session, user, old_password, new_password, database, (_, _) => {})
}
