// What the head decides about offers and standbys. adoptions.stet has the work of an adoption, and
// handovers.stet that of bringing a standby in.
import calls { Seen }
import server/backend { Tx, User }
import ../share/board { Board, Offer }
import ../share/duty { Reason }
import ../share/event { Event }
import ../share/settling { DutyId }
import ./access
import ./adoptions
import ./boards
import ./handovers
import ./history
import ./history_rules
import ./roles { Role }
import ./state { State }
import ./term { Term }
import ./term_rules

// `seen` is the term's `offers_revision`, and `held_back` has the duties that the head has
// unticked.
export mutation adopt(
  user: User,
  edit db: State,
  edit tx: Tx,
  term_id: Text,
  seen: Seen<Int>,
  held_back: Set<DutyId> = Set(),
) {
  claim if succeeds { (old db).terms.row(term_id)?.offers_revision == seen.value }

  // It works just when the head has seen the latest offers, and nothing stops the ticked ones.
  claim succeeds
    == (user.role >= Role.head.rank()
      and (old db).terms.row(term_id) is some(earlier)
      and not earlier.is_closed
      and earlier.offers_revision == seen.value
      and adoptions.may_adopt(earlier, (old tx).members, held_back))

  // Nobody is bound by an offer that the head left unticked, and no offer or standby is changed.
  claim if succeeds {
    (old db).terms.row(term_id) is some(earlier)
      and db.terms.row(term_id) is some(saved)
      and (every duty in held_back { saved.adopted.get(duty) == earlier.adopted.get(duty) })
      and identical(saved.offers, earlier.offers)
      and identical(saved.standbys, earlier.standbys)
  }

  claim if fails { identical(db, old db) }

  // Nobody is bound on the word of someone who has left, or while they're in the office.
  claim if succeeds {
    (old db).terms.row(term_id) is some(earlier)
      and db.terms.row(term_id) is some(saved)
      and term_rules.relies_on_no_leaver(earlier, saved, tx.members)
      and term_rules.binds_nobody_in_office(earlier, saved, tx.members)
  }

  // Afterward the adopted offers are those that the board showed as adopted, or standing and
  // ticked.
  claim if succeeds and boards.of_term(user, old db, term_id) returns looked_at {
    db.terms.row(term_id) is some(saved) and every entry in looked_at.entries {
      saved.adopted.get(entry.id)
          == if entry.status is :standing and not held_back.has(entry.id) {
            some(saved.last_adoption)
          } else {
            entry.adopted_in
          }
        and saved.offers.get(entry.id)?.pledge == entry.offer?.pledge
    }
  }

  // The line that it adds to the history lists just those that it adopted, held back and left
  // blocked.
  claim every key: (Text, Text) {
    if succeeds and (old db).history.row(key) is none and db.history.row(key) is some(line) {
      key.0 == term_id
        and (old db).terms.row(term_id) is some(earlier)
        and db.terms.row(term_id) is some(saved)
        and history_rules.tells_the_change(line.event, earlier, saved, old db)
    }
  }

  var term = access.term_to_change(db, user, term_id, :manage)
  board = boards.shown(db, term_id, term)
  event = adoptions.adopt_ticked(db, tx.members, board, edit term, seen.value, held_back)
  history.record(edit db, edit tx, term_id, event)
  db.terms.put(term_id, term)
}

// Frees a duty from an offer that hasn't been adopted.
export mutation decline(
  user: User,
  edit db: State,
  edit tx: Tx,
  term_id: Text,
  duty_id: DutyId,
  seen: Seen<Offer>,
  reason: Reason,
) {
  var term = access.term_to_change(db, user, term_id, :manage)
  seen.check_unchanged(boards.shown_offer(db, term.offer_for(duty_id)))
  board = boards.shown(db, term_id, term)
  spec was = term
  term.remove_offer(duty_id)
  proof history_rules.tells_of_removal(board, duty_id, was, term, db)
  history.record(edit db, edit tx, term_id, :declined(history.mention(board, duty_id), reason))
  db.terms.put(term_id, term)
}

export mutation decline_standby(
  user: User,
  edit db: State,
  edit tx: Tx,
  term_id: Text,
  duty_id: DutyId,
  seen: Seen<Offer>,
  reason: Reason,
) {
  var term = access.term_to_change(db, user, term_id, :manage)
  standby = term.standby_for(duty_id, seen.value.lecturer_id)
  seen.check_unchanged(boards.shown_offer(db, standby))
  board = boards.shown(db, term_id, term)
  listed = history.mention_standby(board, duty_id, boards.shown_offer(db, standby))
  proof history_rules.standby_mention_is_true(listed, board, duty_id, standby, term, db)
  term.remove_standby(duty_id, standby.lecturer_id)
  history.record(edit db, edit tx, term_id, :declined_standby(listed, reason))
  db.terms.put(term_id, term)
}

// `seen` is the term's `offers_revision`, since what this reopens depends on the other offers.
export mutation release(
  user: User,
  edit db: State,
  edit tx: Tx,
  term_id: Text,
  duty_id: DutyId,
  seen: Seen<Int>,
  reason: Reason,
) {
  var term = access.term_to_change(db, user, term_id, :manage)
  board = boards.shown(db, term_id, term)
  spec was = term
  reopened = term.release(duty_id, seen.value)
  released = history.mention(board, duty_id)
  event = Event.released(released, reason, history.mention_each(board, reopened))
  proof history_rules.tells_of_release(board, duty_id, reopened, event, was, term, db)
  history.record(edit db, edit tx, term_id, event)
  db.terms.put(term_id, term)
}

// Makes this lecturer's standby the duty's offer. `seen` is the term's `offers_revision`.
export mutation bring_in(
  user: User,
  edit db: State,
  edit tx: Tx,
  term_id: Text,
  duty_id: DutyId,
  lecturer_id: Text,
  seen: Seen<Int>,
  reason: Reason,
) {
  // It works just when the head has seen the latest offers, and nothing is in the standby's way.
  claim succeeds
    == (user.role >= Role.head.rank()
      and (old db).terms.row(term_id) is some(earlier)
      and not earlier.is_closed
      and earlier.offers_revision == seen.value
      and handovers.is_unhindered(earlier, (old tx).members, (duty_id, lecturer_id)))

  // Nobody is bound on the word of someone who has left, or while they're in the office.
  claim if succeeds {
    (old db).terms.row(term_id) is some(earlier)
      and db.terms.row(term_id) is some(saved)
      and term_rules.relies_on_no_leaver(earlier, saved, tx.members)
      and term_rules.binds_nobody_in_office(earlier, saved, tx.members)
  }

  // The duty gets the words that the head saw, and they're that lecturer's own.
  claim if succeeds {
    (old db).terms.row(term_id) is some(earlier)
      and db.terms.row(term_id) is some(saved)
      and earlier.offers_revision == seen.value
      and earlier.standbys.get((duty_id, lecturer_id)) is some(pledge)
      and saved.offers.get(duty_id)?.lecturer_id == lecturer_id
      and saved.offers.get(duty_id)?.pledge == pledge
  }

  var term = access.term_to_change(db, user, term_id, :manage)
  board = boards.shown(db, term_id, term)
  event =
    handovers.step_in(db, tx.members, board, edit term, (duty_id, lecturer_id), seen.value, reason)
  history.record(edit db, edit tx, term_id, event)
  db.terms.put(term_id, term)
}
