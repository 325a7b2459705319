// What a lecturer does with their offers.
import calls { Edit, Seen }
import server/backend { Tx, User }
import ../share/duty { Pledge }
import ../share/settling { DutyId }
import ./access
import ./boards
import ./history
import ./history_rules
import ./state { State }
import ./term { Offer }

// `seen` is the term's `duties_revision`, so that nobody takes or names a duty that has been
// edited since they read it.
export mutation make(
  user: User,
  edit db: State,
  edit tx: Tx,
  term_id: Text,
  duty_id: DutyId,
  seen: Seen<Int>,
  pledge: Pledge,
) {
  claim if succeeds {
    db.terms.row(term_id) is some(saved)
      and saved.offers.get(duty_id) == Offer { lecturer_id: user.id, pledge }
  }

  var term = access.term_to_change(db, user, term_id, :offer)
  seen.check_unchanged(term.duties_revision, message: duties_changed)
  spec was = term
  term.make_offer(duty_id, Offer { lecturer_id: user.id, pledge })
  board = boards.shown(db, term_id, term)
  proof history_rules.tells_of_offer(board, duty_id, was, term, db)
  history.record(edit db, edit tx, term_id, :offered(history.mention(board, duty_id)))
  db.terms.put(term_id, term)
}

export mutation change(
  user: User,
  edit db: State,
  edit tx: Tx,
  term_id: Text,
  duty_id: DutyId,
  seen: Seen<Int>,
  wording: Edit<Pledge>,
) -> Pledge {
  access.permit(user, :offer)
  var term = access.term_with_own_offer(db, user, term_id, duty_id)
  seen.check_unchanged(term.duties_revision, message: duties_changed)
  pledge = wording.over(term.offer_for(duty_id).pledge)

  // Saving the form as it was mustn't make the head look again.
  if pledge == term.offer_for(duty_id).pledge { return pledge }
  spec was = term
  term.change_offer(duty_id, pledge)
  board = boards.shown(db, term_id, term)
  proof history_rules.tells_of_offer(board, duty_id, was, term, db)
  history.record(edit db, edit tx, term_id, :changed(history.mention(board, duty_id)))
  db.terms.put(term_id, term)
  pledge
}

export mutation withdraw(
  user: User,
  edit db: State,
  edit tx: Tx,
  term_id: Text,
  duty_id: DutyId,
  seen: Seen<Pledge>,
) {
  var term = access.term_with_own_offer(db, user, term_id, duty_id)
  seen.check_unchanged(term.offer_for(duty_id).pledge)
  board = boards.shown(db, term_id, term)
  spec was = term
  term.remove_offer(duty_id)
  proof history_rules.tells_of_removal(board, duty_id, was, term, db)
  history.record(edit db, edit tx, term_id, :withdrew(history.mention(board, duty_id)))
  db.terms.put(term_id, term)
}

pub const duties_changed = "The head has edited a duty since you looked. Check it, and try again."
