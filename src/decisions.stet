// What the head decides about offers.
import calls { Seen }
import server/backend { Tx, User }
import ./access
import ./account
import ./boards
import ./history
import ./state { State }

// `seen` is the term's `offers_revision`.
export mutation adopt(user: User, edit db: State, edit tx: Tx, term_id: Text, seen: Seen<Int>) {
  var term = access.term_to_change(db, user, term_id, :manage)
  board = boards.shown(db, term_id, term)
  for duty in term.adopt(seen.value) { check_is_here(db, tx, term.offer_for(duty).lecturer_id) }
  (taken, blocked) = (history.mention_all(board, :standing), history.mention_all(board, :blocked))
  history.record(edit db, edit tx, term_id, :adopted(term.last_adoption, taken, blocked))
  db.terms.put(term_id, term)
}

// Colleagues mustn't be bound on the word of someone who has left.
fn check_is_here(db: State, tx: Tx, lecturer_id: Str) {
  if tx.members.get(lecturer_id)?.disabled == false { return }
  name = account.name_of(db, lecturer_id)
  fail calls.invalid(
    "{name}'s account is disabled. Decline their offers before you adopt the rest."
  )
}
