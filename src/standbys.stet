// What a lecturer does with their standbys.
import calls { Edit, Seen }
import server/backend { Tx, User }
import ../share/duty { Pledge }
import ../share/settling { DutyId }
import ./access
import ./boards
import ./history
import ./history_rules
import ./offers { duties_changed }
import ./state { State }
import ./term { Offer }

// `seen` is the term's `duties_revision`, as it is for an offer.
export mutation make(
  user: User,
  edit db: State,
  edit tx: Tx,
  term_id: Text,
  duty_id: DutyId,
  seen: Seen<Int>,
  pledge: Pledge,
) {
  claim if succeeds {
    db.terms.row(term_id) is some(saved) and saved.standbys.get((duty_id, user.id)) == pledge
  }

  var term = access.term_to_change(db, user, term_id, :offer)
  seen.check_unchanged(term.duties_revision, message: duties_changed)
  standby = Offer { lecturer_id: user.id, pledge }
  term.make_standby(duty_id, standby)
  board = boards.shown(db, term_id, term)
  listed = history.mention_standby(board, duty_id, boards.shown_offer(db, standby))
  proof history_rules.standby_mention_is_true(listed, board, duty_id, standby, term, db)
  history.record(edit db, edit tx, term_id, :stood_by(listed))
  db.terms.put(term_id, term)
}

export mutation change(
  user: User,
  edit db: State,
  edit tx: Tx,
  term_id: Text,
  duty_id: DutyId,
  seen: Seen<Int>,
  wording: Edit<Pledge>,
) -> Pledge {
  access.permit(user, :offer)
  var term = access.term_with_own_standby(db, user, term_id, duty_id)
  seen.check_unchanged(term.duties_revision, message: duties_changed)
  earlier = term.standby_for(duty_id, user.id)
  standby = Offer { ..earlier, pledge: wording.over(earlier.pledge) }

  // Saving the form as it was mustn't make the head look again.
  if standby.pledge == earlier.pledge { return standby.pledge }
  term.change_standby(duty_id, standby)
  board = boards.shown(db, term_id, term)
  listed = history.mention_standby(board, duty_id, boards.shown_offer(db, standby))
  proof history_rules.standby_mention_is_true(listed, board, duty_id, standby, term, db)
  history.record(edit db, edit tx, term_id, :changed_standby(listed))
  db.terms.put(term_id, term)
  standby.pledge
}

export mutation withdraw(
  user: User,
  edit db: State,
  edit tx: Tx,
  term_id: Text,
  duty_id: DutyId,
  seen: Seen<Pledge>,
) {
  var term = access.term_with_own_standby(db, user, term_id, duty_id)
  standby = term.standby_for(duty_id, user.id)
  seen.check_unchanged(standby.pledge)
  board = boards.shown(db, term_id, term)
  listed = history.mention_standby(board, duty_id, boards.shown_offer(db, standby))
  proof history_rules.standby_mention_is_true(listed, board, duty_id, standby, term, db)
  term.remove_standby(duty_id, user.id)
  history.record(edit db, edit tx, term_id, :withdrew_standby(listed))
  db.terms.put(term_id, term)
}
