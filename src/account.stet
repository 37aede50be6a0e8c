// Signing in, and a user's own account.
import calls { Edit }
import server/backend { Password, Session, User }
import ./access { Action }
import ./roles { Role }
import ./saved/actor { Name }
import ./state { database, State }

pub fn name_of(db: State, user_id: Str) -> Text { db.names.get(user_id) else "" }

fn own_name(db: State, user: User) -> Name {
  db.names.get(user.id) else panic("every account has a name")
}

pub data Me { name: Name, role: Role, allowed: List<Action> }

export query me(user: User, db: State) -> Me {
  Me { name: own_name(db, user), role: roles.with_rank(user.role), allowed: access.allowed(user) }
}

// A line's history shows this name, and the first producer starts without one of their own.
export mutation rename(user: User, edit db: State, name: Edit<Name>) -> Name {
  new_name = name.over(own_name(db, user))
  db.names.put(user.id, new_name)
  new_name
}

// An unreleased script is a secret, so a producer invites everyone. The page never calls this, and
// it's only here to tell any other caller so.
// allow(unread): the parameters say what a request has to look like to get this answer.
export mutation join(
  edit session: Session,
  name: Name,
  email: Text,
  password: Password,
  code: Text?,
) by anyone {
  safe to repeat

  fail calls.forbidden("You need an invitation to join.")
}

export mutation sign_in(edit session: Session, email: Text, password: Password) by anyone {
  safe to repeat

  backend.sign_in(edit session, email, password, database)
}

export mutation change_password(
  edit session: Session,
  user: User,
  old_password: Password,
  new_password: Password,
) {
  backend.change_password(edit session, user, old_password, new_password, database, (_, _) => {})
}
