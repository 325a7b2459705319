// Who may do what. Queries and mutations get their rows from these functions, and don't test the
// user themselves.
import calls
import server/backend { User }
import server/members { Members }
import ../share/absence { Absence }
import ../share/settling { DutyId }
import ./roles
import ./roles { Role }
import ./state { State }
import ./term { Term }

// To manage is to start terms, list duties and decide on offers.
pub type Action = offer | manage | invite | give_roles

table may(role: Role, action: Action) -> Bool {
  :head     | _       => true
  :office   | :invite => true
  :lecturer | :offer  => true
  _         | _       => false
}

// The page asks this too, so it offers only what the server would allow.
pub fn allowed(user: User) -> List<Action> {
  Action.all.filter(action => may(roles.with_rank(user.role), action))
}

pub fn permit(user: User, action: Action) {
  if may(roles.with_rank(user.role), action) { return }
  fail calls.forbidden(match action {
    :offer => "Only lecturers can make offers."
    else => "Only the head of department can do that."
  })
}

// Why this member can't be bound to a duty, or none if they can.
pub fn absence_of(accounts: Members, member_id: Str) -> Absence? {
  member = accounts.get(member_id) else return :disabled
  if member.disabled { return :disabled }
  if Role.office.rank() <= member.role < Role.head.rank() { :in_office } else { none }
}

// Everyone who is signed in may read every term. These come newest first, each with its id.
pub fn all_terms(db: State, _user: User) -> List<(Text, Term)> {
  db.terms.all().reversed().map(row => (row.key(), row.value()))
}

pub fn term(db: State, _user: User, id: Str) -> Term {
  db.terms.get(id) else fail calls.not_found("There's no such term.")
}

pub fn term_to_change(db: State, user: User, id: Str, action: Action) -> Term {
  permit(user, action)
  open_term(db, user, id)
}

// This asks for no role, so that someone who has moved to the office can still withdraw.
pub fn term_with_own_offer(db: State, user: User, id: Str, duty: DutyId) -> Term {
  saved = open_term(db, user, id)
  if saved.offer_for(duty).lecturer_id != user.id { fail calls.forbidden("That isn't your offer.") }
  saved
}

// Nor does this.
pub fn term_with_own_standby(db: State, user: User, id: Str, duty: DutyId) -> Term {
  saved = open_term(db, user, id)
  if not saved.standbys.has((duty, user.id)) {
    fail calls.not_found("You aren't standing by for this duty.")
  }

  saved
}

fn open_term(db: State, user: User, id: Str) -> Term {
  saved = term(db, user, id)
  if saved.is_closed {
    fail calls.forbidden("This term has been closed, so it can't be changed.")
  }

  saved
}
