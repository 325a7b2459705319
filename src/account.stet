// Joining, signing in, and a user's own account.
import calls { Edit }
import calls
import error
import server/backend { Password, Session, User }
import ../share/joining { anyone_may_join }
import ./access { Action }
import ./account_mail
import ./likeness
import ./namesakes
import ./state { database, State }

pub type UserName = state.UserName

pub fn name_of(db: State, user_id: Str) -> Text { db.names.get(user_id) else "" }

// Who is signed in, and what the page should offer them.
pub data Me { id: Text, name: UserName, may: List<Action> }

export query me(user: User, db: State) -> Me {
  Me { id: user.id, name: own_name(db, user), may: access.allowed(user) }
}

export mutation rename(user: User, edit db: State, name: Edit<UserName>) -> UserName {
  new_name = name.over(own_name(db, user))
  likeness.check_adds_no_blank(db.names.get(user.id), new_name)
  if not namesakes.may_have(db, user.id, new_name) { fail calls.invalid(name_is_taken) }
  db.names.put(user.id, new_name)
  new_name
}

const name_is_taken = "A colleague already has that name. Add an initial to tell you apart."

fn own_name(db: State, user: User) -> UserName {
  db.names.get(user.id) else panic("every account is given a name")
}

// The page calls this twice: the first call mails a code, and the second brings it. Without that, a
// stranger could take someone's address, and be given their records by staff who go by it. The
// function that's passed last runs in the transaction that adds the user. It can refuse them or
// save rows.
export mutation join(
  edit session: Session,
  name: UserName,
  email: Text,
  password: Password,
  code: Text?,
) by anyone {
  safe to repeat

  if not anyone_may_join { fail calls.forbidden("You need an invitation to join.") }
  account_mail.check_can_send()
  backend.sign_up_with_code(edit session, email, password, code, database, (draft, user) => {
    if likeness.has_blank(name) { fail error.bad_request(likeness.blank_advice) }
    if namesakes.is_taken(draft.state, user.id, name) { fail error.conflict(name_is_taken) }
    draft.state.names.insert(user.id, name)
  })
}

export mutation sign_in(edit session: Session, email: Text, password: Password) by anyone {
  safe to repeat

  backend.sign_in(edit session, email, password, database)
}

export mutation change_password(
  edit session: Session,
  user: User,
  old_password: Password,
  new_password: Password,
) {
  backend.change_password(edit session, user, old_password, new_password, database, (_, _) => {})
}
