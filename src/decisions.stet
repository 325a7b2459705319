// What the head decides about offers.
import calls { Seen }
import server/backend { Tx, User }
import server/members { Members }
import ../share/board { Board, Offer }
import ../share/duty { Reason }
import ../share/event { Event }
import ../share/prospects
import ../share/settling { DutyId }
import ./access
import ./account
import ./boards
import ./handovers
import ./history
import ./history_rules
import ./roles { Role }
import ./state { State }
import ./term { Term }
import ./term_rules

// `seen` is the term's `offers_revision`, and `held_back` has the duties that the head has
// unticked.
export mutation adopt(
  user: User,
  edit db: State,
  edit tx: Tx,
  term_id: Text,
  seen: Seen<Int>,
  held_back: Set<DutyId> = Set(),
) {
  claim if succeeds { (old db).terms.row(term_id)?.offers_revision == seen.value }

  // It works just when the head has seen the latest offers, and nothing stops the ticked ones.
  claim succeeds
    == (user.role >= Role.head.rank()
      and (old db).terms.row(term_id) is some(earlier)
      and not earlier.is_closed
      and earlier.offers_revision == seen.value
      and may_adopt(earlier, (old tx).members, held_back))

  // Nobody is bound by an offer that the head left unticked, and no offer or standby is changed.
  claim if succeeds {
    (old db).terms.row(term_id) is some(earlier)
      and db.terms.row(term_id) is some(saved)
      and (every duty in held_back { saved.adopted.get(duty) == earlier.adopted.get(duty) })
      and identical(saved.offers, earlier.offers)
      and identical(saved.standbys, earlier.standbys)
  }

  claim if fails { identical(db, old db) }

  // Nobody is bound on the word of someone who has left, or while they're in the office.
  claim if succeeds {
    (old db).terms.row(term_id) is some(earlier)
      and db.terms.row(term_id) is some(saved)
      and term_rules.relies_on_no_leaver(earlier, saved, tx.members)
      and term_rules.binds_nobody_in_office(earlier, saved, tx.members)
  }

  // Afterward the adopted offers are those that the board showed as adopted, or standing and
  // ticked.
  claim if succeeds and boards.of_term(user, old db, term_id) returns looked_at {
    db.terms.row(term_id) is some(saved) and every entry in looked_at.entries {
      saved.adopted.get(entry.id)
          == if entry.status is :standing and not held_back.has(entry.id) {
            some(saved.last_adoption)
          } else {
            entry.adopted_in
          }
        and saved.offers.get(entry.id)?.pledge == entry.offer?.pledge
    }
  }

  // The line that it adds to the history lists just those that it adopted, held back and left
  // blocked.
  claim every key: (Text, Text) {
    if succeeds and (old db).history.row(key) is none and db.history.row(key) is some(line) {
      key.0 == term_id
        and (old db).terms.row(term_id) is some(earlier)
        and db.terms.row(term_id) is some(saved)
        and history_rules.tells_the_change(line.event, earlier, saved, old db)
    }
  }

  var term = access.term_to_change(db, user, term_id, :manage)
  board = boards.shown(db, term_id, term)
  event = adopt_ticked(db, tx.members, board, edit term, seen.value, held_back)
  history.record(edit db, edit tx, term_id, event)
  db.terms.put(term_id, term)
}

// Frees a duty from an offer that hasn't been adopted.
export mutation decline(
  user: User,
  edit db: State,
  edit tx: Tx,
  term_id: Text,
  duty_id: DutyId,
  seen: Seen<Offer>,
  reason: Reason,
) {
  var term = access.term_to_change(db, user, term_id, :manage)
  seen.check_unchanged(boards.shown_offer(db, term.offer_for(duty_id)))
  board = boards.shown(db, term_id, term)
  spec was = term
  term.remove_offer(duty_id)
  proof history_rules.tells_of_removal(board, duty_id, was, term, db)
  history.record(edit db, edit tx, term_id, :declined(history.mention(board, duty_id), reason))
  db.terms.put(term_id, term)
}

export mutation decline_standby(
  user: User,
  edit db: State,
  edit tx: Tx,
  term_id: Text,
  duty_id: DutyId,
  seen: Seen<Offer>,
  reason: Reason,
) {
  var term = access.term_to_change(db, user, term_id, :manage)
  standby = term.standby_for(duty_id, seen.value.lecturer_id)
  seen.check_unchanged(boards.shown_offer(db, standby))
  board = boards.shown(db, term_id, term)
  listed = history.mention_standby(board, duty_id, boards.shown_offer(db, standby))
  proof history_rules.standby_mention_is_true(listed, board, duty_id, standby, term, db)
  term.remove_standby(duty_id, standby.lecturer_id)
  history.record(edit db, edit tx, term_id, :declined_standby(listed, reason))
  db.terms.put(term_id, term)
}

// `seen` is the term's `offers_revision`, since what this reopens depends on the other offers.
export mutation release(
  user: User,
  edit db: State,
  edit tx: Tx,
  term_id: Text,
  duty_id: DutyId,
  seen: Seen<Int>,
  reason: Reason,
) {
  var term = access.term_to_change(db, user, term_id, :manage)
  board = boards.shown(db, term_id, term)
  spec was = term
  reopened = term.release(duty_id, seen.value)
  released = history.mention(board, duty_id)
  event = Event.released(released, reason, history.mention_each(board, reopened))
  proof history_rules.tells_of_release(board, duty_id, reopened, event, was, term, db)
  history.record(edit db, edit tx, term_id, event)
  db.terms.put(term_id, term)
}

// Makes this lecturer's standby the duty's offer. `seen` is the term's `offers_revision`.
export mutation bring_in(
  user: User,
  edit db: State,
  edit tx: Tx,
  term_id: Text,
  duty_id: DutyId,
  lecturer_id: Text,
  seen: Seen<Int>,
  reason: Reason,
) {
  // It works just when the head has seen the latest offers, and nothing is in the standby's way.
  claim succeeds
    == (user.role >= Role.head.rank()
      and (old db).terms.row(term_id) is some(earlier)
      and not earlier.is_closed
      and earlier.offers_revision == seen.value
      and handovers.is_unhindered(earlier, (old tx).members, (duty_id, lecturer_id)))

  // Nobody is bound on the word of someone who has left, or while they're in the office.
  claim if succeeds {
    (old db).terms.row(term_id) is some(earlier)
      and db.terms.row(term_id) is some(saved)
      and term_rules.relies_on_no_leaver(earlier, saved, tx.members)
      and term_rules.binds_nobody_in_office(earlier, saved, tx.members)
  }

  // The duty gets the words that the head saw, and they're that lecturer's own.
  claim if succeeds {
    (old db).terms.row(term_id) is some(earlier)
      and db.terms.row(term_id) is some(saved)
      and earlier.offers_revision == seen.value
      and earlier.standbys.get((duty_id, lecturer_id)) is some(pledge)
      and saved.offers.get(duty_id)?.lecturer_id == lecturer_id
      and saved.offers.get(duty_id)?.pledge == pledge
  }

  var term = access.term_to_change(db, user, term_id, :manage)
  board = boards.shown(db, term_id, term)
  event =
    handovers.step_in(db, tx.members, board, edit term, (duty_id, lecturer_id), seen.value, reason)
  history.record(edit db, edit tx, term_id, event)
  db.terms.put(term_id, term)
}

// Returns the history's line. `board` shows the term as it was.
fn adopt_ticked(
  db: State,
  accounts: Members,
  board: Board,
  edit term: Term,
  seen_revision: Int,
  held_back: Set<DutyId>,
) -> Event {
  proved require boards.is_true_of(board, db, term)

  claim succeeds
    == (seen_revision == old term.offers_revision and may_adopt(old term, accounts, held_back))
  claim if succeeds { has_adopted_ticked(old term, term, held_back) }
  claim if succeeds { term_rules.spares_adopted_offers(old term, term) }
  claim if succeeds {
    term_rules.relies_on_no_leaver(old term, term, accounts)
      and term_rules.binds_nobody_in_office(old term, term, accounts)
  }

  claim if succeeds { history_rules.tells_the_change(result, old term, term, db) }
  claim if succeeds and term_rules.is_valid(old term) { term_rules.is_valid(term) }

  spec was = term
  adopted = term.ticked(seen_revision, held_back)
  check_nothing_is_in_the_way(db, accounts, board, term, adopted, held_back)
  term.adopt(adopted)
  prove every group: [DutyId] {
    if is_staffed(was, accounts, group) { term_rules.stands_without_leavers(term, accounts, group) }
  }

  prove term_rules.relies_on_no_leaver(was, term, accounts)
  prove term_rules.binds_nobody_in_office(was, term, accounts)
  prove term.adopted.has(adopted[0]) and not was.adopted.has(adopted[0])
  event = history.adoption(board, held_back, term.last_adoption)
  proof history_rules.tells_of_adoption(board, held_back, event, was, term, db)
  event
}

// Nobody may be bound who has left or moved to the office, or on the word of someone who has left
// or is being held back. `taken` has the duties that are about to be adopted. A refusal names every
// offer that's in the way.
fn check_nothing_is_in_the_way(
  db: State,
  accounts: Members,
  board: Board,
  term: Term,
  taken: [DutyId],
  held_back: Set<DutyId>,
) {
  proved require every duty: DutyId { taken.has(duty) == is_ticked(term, held_back, duty) }

  claim succeeds
    == ((every duty in taken { not is_from_office(term, accounts, duty) }) and any group: [DutyId] {
      is_staffed(term, accounts, group)
        and (every duty in group { term.adopted.has(duty) or not held_back.has(duty) })
        and every duty in taken { group.has(duty) }
    })

  relied_on = term.relied_on_by(taken)
  refusals = relied_on.filter_map(duty => {
    (lecturer_id, was_adopted) = (term.offers[duty].lecturer_id, term.adopted.has(duty))
    absence = try access.absence_of(accounts, lecturer_id)
    if not absence.affects(was_adopted) { return none }
    has_standby =
      term.standbys.any((id, _) => id.0 == duty and access.absence_of(accounts, id.1) is none)
    absence.advice(
      account.name_of(db, lecturer_id),
      term.duties[duty].title,
      was_adopted,
      has_standby,
    )
  })

  if relied_on.any(duty => held_back.has(duty) and not term.adopted.has(duty)) {
    shortfall = prospects.shortfall(board, held_back) else panic("the board shows it too")
    fail calls.invalid(([shortfall.advice()] + refusals).join(" "))
  }

  prove refusals.is_empty()
    == (is_staffed(term, accounts, relied_on)
      and every duty in taken { not is_from_office(term, accounts, duty) })
  if not refusals.is_empty() { fail calls.invalid(refusals.join(" ")) }
}

// Whether some offers are ticked, none of those is from the office, and all of them would stand
// without the offers that are held back or from disabled accounts.
spec fn may_adopt(term: Term, accounts: Members, held_back: Set<DutyId>) -> Bool {
  (any duty: DutyId { is_ticked(term, held_back, duty) })
    and (every duty: DutyId {
      if is_ticked(term, held_back, duty) { not is_from_office(term, accounts, duty) }
    })
    and any group: [DutyId] {
      is_staffed(term, accounts, group)
        and (every duty in group { term.adopted.has(duty) or not held_back.has(duty) })
        and every duty: DutyId {
          if is_ticked(term, held_back, duty) { group.has(duty) }
        }
    }
}

// The ticked offers have the next number, and nothing else has changed.
spec fn has_adopted_ticked(was: Term, now: Term, held_back: Set<DutyId>) -> Bool {
  identical(now, Term {
    ..was,
    adopted: now.adopted,
    last_adoption: was.last_adoption + 1,
    offers_revision: was.offers_revision + 1,
  })
    and every duty: DutyId {
      now.adopted.get(duty)
        == if is_ticked(was, held_back, duty) {
          some(now.last_adoption)
        } else {
          was.adopted.get(duty)
        }
    }
}

spec fn is_ticked(term: Term, held_back: Set<DutyId>, duty: DutyId) -> Bool {
  term.is_ready(duty) and not held_back.has(duty)
}

// Whether these offers name only each other, and all their lecturers' accounts are enabled.
spec fn is_staffed(term: Term, accounts: Members, group: [DutyId]) -> Bool {
  term.could_stand(group) and every duty in group {
    term.offers.get(duty) is some(offer) and accounts.get(offer.lecturer_id)?.disabled == false
  }
}

spec fn is_from_office(term: Term, accounts: Members, duty: DutyId) -> Bool {
  term.offers.get(duty) is some(offer)
    and accounts.get(offer.lecturer_id) is some(member)
    and Role.office.rank() <= member.role < Role.head.rank()
}
