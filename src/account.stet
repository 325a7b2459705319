// Signing in, and a user's own account.
import calls { Edit }
import calls
import server/backend { Password, Session, User }
import ./access { Action }
import ./likeness
import ./namesakes
import ./state { database, State }

pub type UserName = state.UserName

pub fn name_of(db: State, user_id: Str) -> Text { db.names.get(user_id) else "" }

// Who is signed in, and what the page should offer them.
pub data Me { id: Text, name: UserName, may: List<Action> }

export query me(user: User, db: State) -> Me {
  Me { id: user.id, name: own_name(db, user), may: access.allowed(user) }
}

export mutation rename(user: User, edit db: State, name: Edit<UserName>) -> UserName {
  new_name = name.over(own_name(db, user))
  likeness.check_adds_no_blank(db.names.get(user.id), new_name)
  if not namesakes.may_have(db, user.id, new_name) {
    fail calls.invalid("A colleague already has that name. Add an initial to tell you apart.")
  }

  db.names.put(user.id, new_name)
  new_name
}

fn own_name(db: State, user: User) -> UserName {
  db.names.get(user.id) else panic("every account is given a name")
}

// Nobody joins by themselves, and the page never calls this. It's here to tell a direct caller why.
export mutation join(
  edit _session: Session,
  name: UserName,
  email: Text,
  password: Password,
  code: Text?,
) by anyone {
  safe to repeat

  _ = (name, email, password, code)  // A caller sends these by name, so they can't be renamed.
  fail calls.forbidden("You need an invitation to join.")
}

export mutation sign_in(edit session: Session, email: Text, password: Password) by anyone {
  safe to repeat

  backend.sign_in(edit session, email, password, database)
}

export mutation change_password(
  edit session: Session,
  user: User,
  old_password: Password,
  new_password: Password,
) {
  backend.change_password(edit session, user, old_password, new_password, database, (_, _) => {})
}
