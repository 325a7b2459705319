// What the head decides about offers.
import calls { Seen }
import server/backend { Tx, User }
import server/members { Members }
import ../share/board { Offer }
import ../share/duty { Reason }
import ../share/event { Event }
import ../share/settling { DutyId }
import ./access
import ./account
import ./boards
import ./history
import ./history_rules
import ./roles { Role }
import ./state { State }
import ./term { Term }
import ./term_rules

// `seen` is the term's `offers_revision`.
export mutation adopt(user: User, edit db: State, edit tx: Tx, term_id: Text, seen: Seen<Int>) {
  claim if succeeds { (old db).terms.row(term_id)?.offers_revision == seen.value }

  // It works just when the head has seen the latest offers, some of them stand, and all of those
  // would stand without the offers from disabled accounts.
  claim succeeds
    == (user.role >= Role.head.rank()
      and (old db).terms.row(term_id) is some(earlier)
      and not earlier.is_closed
      and earlier.offers_revision == seen.value
      and (any duty: DutyId { earlier.is_ready(duty) })
      and any group: [DutyId] {
        is_staffed(earlier, (old tx).members, group) and every duty: DutyId {
          if earlier.is_ready(duty) { group.has(duty) }
        }
      })

  // Nobody is bound on the word of someone who has left.
  claim if succeeds {
    (old db).terms.row(term_id) is some(earlier)
      and db.terms.row(term_id) is some(saved)
      and term_rules.relies_on_no_leaver(earlier, saved, tx.members)
  }

  // Afterward the adopted offers are those that the board showed as standing or adopted.
  claim if succeeds and boards.of_term(user, old db, term_id) returns looked_at {
    db.terms.row(term_id) is some(saved) and every entry in looked_at.entries {
      saved.adopted.get(entry.id)
          == if entry.status is :standing { some(saved.last_adoption) } else { entry.adopted_in }
        and saved.offers.get(entry.id)?.pledge == entry.offer?.pledge
    }
  }

  // The line that it adds to the history lists just those that it adopted and passed over.
  claim every key: (Text, Text) {
    if succeeds and (old db).history.row(key) is none and db.history.row(key) is some(line) {
      key.0 == term_id
        and (old db).terms.row(term_id) is some(earlier)
        and db.terms.row(term_id) is some(saved)
        and history_rules.tells_the_change(line.event, earlier, saved, old db)
    }
  }

  var term = access.term_to_change(db, user, term_id, :manage)
  board = boards.shown(db, term_id, term)
  spec was = term
  adopted = term.adopt(seen.value)
  check_all_are_here(db, tx.members, term, adopted)
  prove every group: [DutyId] {
    if is_staffed(term, tx.members, group) {
      term_rules.stands_without_leavers(term, tx.members, group)
    }
  }

  prove term_rules.relies_on_no_leaver(was, term, tx.members)
  (taken, blocked) = (history.mention_all(board, :standing), history.mention_all(board, :blocked))
  event = Event.adopted(term.last_adoption, taken, blocked)
  proof history_rules.tells_of_adoption(board, event, was, term, db)
  history.record(edit db, edit tx, term_id, event)
  db.terms.put(term_id, term)
}

// Frees a duty from an offer that hasn't been adopted.
export mutation decline(
  user: User,
  edit db: State,
  edit tx: Tx,
  term_id: Text,
  duty_id: DutyId,
  seen: Seen<Offer>,
  reason: Reason,
) {
  var term = access.term_to_change(db, user, term_id, :manage)
  seen.check_unchanged(boards.shown_offer(db, term.offer_for(duty_id)))
  board = boards.shown(db, term_id, term)
  spec was = term
  term.remove_offer(duty_id)
  proof history_rules.tells_of_removal(board, duty_id, was, term, db)
  history.record(edit db, edit tx, term_id, :declined(history.mention(board, duty_id), reason))
  db.terms.put(term_id, term)
}

// `seen` is the term's `offers_revision`, since what this reopens depends on the other offers.
export mutation release(
  user: User,
  edit db: State,
  edit tx: Tx,
  term_id: Text,
  duty_id: DutyId,
  seen: Seen<Int>,
  reason: Reason,
) {
  var term = access.term_to_change(db, user, term_id, :manage)
  board = boards.shown(db, term_id, term)
  spec was = term
  reopened = term.release(duty_id, seen.value)
  released = history.mention(board, duty_id)
  event = Event.released(released, reason, history.mention_each(board, reopened))
  proof history_rules.tells_of_release(board, duty_id, reopened, event, was, term, db)
  history.record(edit db, edit tx, term_id, event)
  db.terms.put(term_id, term)
}

// Colleagues mustn't be bound on the word of someone who has left. `taken` has the duties that are
// being adopted, and a refusal names every offer that's in the way.
fn check_all_are_here(db: State, accounts: Members, term: Term, taken: [DutyId]) {
  proved require every duty in taken { term.can_stand(duty) }

  claim succeeds == any group: [DutyId] {
    is_staffed(term, accounts, group) and every duty in taken { group.has(duty) }
  }

  relied_on = term.relied_on_by(taken)
  obstacles = relied_on.filter(duty => not is_here(accounts, term.offers[duty].lecturer_id))
  prove obstacles.is_empty() == is_staffed(term, accounts, relied_on)
  if obstacles.is_empty() { return }
  refusals = obstacles.map(duty => {
    (name, title) = (account.name_of(db, term.offers[duty].lecturer_id), term.duties[duty].title)
    if taken.has(duty) {
      "{name}'s account is disabled. Decline their offer for {title} first."
    } else {
      "{name}'s account is disabled. Release them from {title} first."
    }
  })

  fail calls.invalid(refusals.join(" "))
}

// Whether these offers name only each other, and all their lecturers are still here.
spec fn is_staffed(term: Term, accounts: Members, group: [DutyId]) -> Bool {
  term.could_stand(group) and every duty in group {
    term.offers.get(duty) is some(offer) and is_here(accounts, offer.lecturer_id)
  }
}

fn is_here(accounts: Members, member_id: Str) -> Bool { accounts.get(member_id)?.disabled == false }
