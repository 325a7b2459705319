// What everyone sees of a term.
import unicode
import server/backend { User }
import ../share/absence { Absences }
import ../share/board { Board, Entry, Offer }
import ./access
import ./account
import ./state { database, State }
import ./term { Term }
import ./term_rules
import ../share/settling { DutyId }

export query of_term(user: User, db: State, term_id: Text) -> Board {
  claim succeeds == (db.terms.row(term_id) is not none)
  claim if succeeds and db.terms.row(term_id) is some(saved) { is_true_of(result, db, saved) }
  claim if succeeds and db.terms.row(term_id) is some(saved) { has_true_standbys(result, saved) }

  shown(db, term_id, access.term(db, user, term_id))
}

// Who is behind the term's marked offers and standbys. This tells a lecturer nothing about any
// other account. It isn't part of the board, since a query that reads accounts can't take `db`, and
// the page then hears of a change within two seconds, and not at once.
export query absences(user: User, term_id: Text) -> Absences {
  (saved, accounts) = (access.term(database.state(), user, term_id), database.members())
  var found = Absences()
  if saved.is_closed { return found }
  for duty, offer in saved.offers {
    absence = access.absence_of(accounts, offer.lecturer_id) else continue
    if absence.affects(saved.adopted.has(duty)) { found[offer.lecturer_id] = absence }
  }

  for (_, lecturer_id), _ in saved.standbys {
    if access.absence_of(accounts, lecturer_id) is some(absence) { found[lecturer_id] = absence }
  }

  found
}

pub fn shown(db: State, id: Str, saved: Term) -> Board {
  claim is_true_of(result, db, saved)
  claim has_true_standbys(result, saved)

  set_aside = saved.set_aside()
  var entries = saved.duties.map((duty_id, duty) => Entry {
    id: duty_id,
    duty,
    status: saved.status_of(duty_id, set_aside),
    offer: saved.offers.get(duty_id).map(offer => shown_offer(db, offer)),
    set_aside_in: set_aside.get(duty_id),
    adopted_in: saved.adopted.get(duty_id),
    standbys: shown_standbys(db, saved, duty_id),
  })

  entries.sort_by(entry => unicode.name_key(entry.duty.title))
  Board {
    id,
    name: saved.name,
    is_closed: saved.is_closed,
    offers_revision: saved.offers_revision,
    duties_revision: saved.duties_revision,
    entries,
  }
}

pub fn shown_offer(db: State, saved: term.Offer) -> Offer {
  Offer {
    lecturer_id: saved.lecturer_id,
    lecturer: account.name_of(db, saved.lecturer_id),
    pledge: saved.pledge,
  }
}

fn shown_standbys(db: State, saved: Term, duty: DutyId) -> List<Offer> {
  claim are_standbys_for(result, saved, duty)

  var found = List<Offer>()
  for (taken, lecturer_id), pledge in saved.standbys {
    if taken == duty {
      found.push(shown_offer(db, term.Offer { lecturer_id, pledge }))
    }
  }

  found
}

// The board has the term's revisions, and a true entry for each of its duties.
pub spec fn is_true_of(board: Board, db: State, saved: Term) -> Bool {
  board.offers_revision == saved.offers_revision
    and board.duties_revision == saved.duties_revision
    and board.entries.size == saved.duties.size
    and (every id, _ in saved.duties {
      any entry in board.entries { entry.id == id }
    })
    and every entry in board.entries { is_true_entry(entry, db, saved) }
}

spec fn is_true_entry(entry: Entry, db: State, saved: Term) -> Bool {
  offer = saved.offers.get(entry.id)
  saved.duties.get(entry.id) == entry.duty
    and entry.offer?.pledge == offer?.pledge
    and entry.offer?.lecturer_id == offer?.lecturer_id
    and (if entry.offer is some(made) { made.lecturer == (db.names.row(made.lecturer_id) else "") })
    and entry.adopted_in == saved.adopted.get(entry.id)
    and (entry.set_aside_in is not none) == (offer is not none and not saved.can_stand(entry.id))
    and match entry.status {
      :vacant => offer is none
      :adopted => offer is not none and saved.adopted.has(entry.id)
      :standing => saved.is_ready(entry.id)
      :blocked =>
        offer is not none and not saved.adopted.has(entry.id) and not saved.can_stand(entry.id)
    }
}

spec fn has_true_standbys(board: Board, saved: Term) -> Bool {
  opaque

  every entry in board.entries { are_standbys_for(entry.standbys, saved, entry.id) }
}

// Whether these are all the duty's standbys, each in its lecturer's own words.
spec fn are_standbys_for(listed: [Offer], saved: Term, duty: DutyId) -> Bool {
  opaque

  (every standby in listed {
    saved.standbys.get((duty, standby.lecturer_id)) == standby.pledge
  })
    and every id, _ in saved.standbys {
      if id.0 == duty {
        any standby in listed { standby.lecturer_id == id.1 }
      }
    }
}

// Nobody is told that they're blocked without a reason, or that they stand in spite of one.
pub proof fn blocked_offers_have_blockers(db: State, id: Str, saved: Term) {
  require term_rules.offers_only_listed_duties(saved) and term_rules.meets_every_condition(saved)

  spec board = shown(db, id, saved)
  claim every entry in board.entries {
    (entry.status is :blocked)
      == any other in board.entries { entry.names(other.id) and not other.is_covered() }
  }

  spec rounds = saved.set_aside()
  prove saved.could_stand(saved.adopted.keys())
  prove every entry in board.entries { entry.is_covered() == saved.can_stand(entry.id) }
  prove every entry in board.entries { (entry.status is :blocked) == rounds.has(entry.id) }
  prove every entry in board.entries {
    if entry.status is :blocked {
      any named: DutyId {
        entry.names(named) and saved.duties.has(named) and not saved.can_stand(named)
      }
    }
  }
}
