// What may stop the head from adopting, and what the history says if nothing does.
import calls
import server/members { Members }
import ../share/board { Board }
import ../share/event { Event }
import ../share/prospects
import ../share/settling { DutyId }
import ./access
import ./account
import ./boards
import ./history
import ./history_rules
import ./roles { Role }
import ./state { State }
import ./term { Term, has_adopted_ticked }
import ./term_rules

// Adopts the ticked offers, and returns the history's line. `board` shows the term as it was.
pub fn adopt_ticked(
  db: State,
  accounts: Members,
  board: Board,
  edit term: Term,
  seen_revision: Int,
  held_back: Set<DutyId>,
) -> Event {
  proved require boards.is_true_of(board, db, term)

  claim succeeds
    == (seen_revision == old term.offers_revision and may_adopt(old term, accounts, held_back))
  claim if succeeds { has_adopted_ticked(old term, term, held_back) }
  claim if succeeds { term_rules.spares_adopted_offers(old term, term) }
  claim if succeeds {
    term_rules.relies_on_no_leaver(old term, term, accounts)
      and term_rules.binds_nobody_in_office(old term, term, accounts)
  }

  claim if succeeds { history_rules.tells_the_change(result, old term, term, db) }
  claim if succeeds and term_rules.is_valid(old term) { term_rules.is_valid(term) }

  spec was = term
  adopted = term.ticked(seen_revision, held_back)
  check_nothing_is_in_the_way(db, accounts, board, term, adopted, held_back)
  term.adopt(adopted)
  prove every group: [DutyId] {
    if is_staffed(was, accounts, group) { term_rules.stands_without_leavers(term, accounts, group) }
  }

  prove term_rules.relies_on_no_leaver(was, term, accounts)
  prove term_rules.binds_nobody_in_office(was, term, accounts)
  prove term.adopted.has(adopted[0]) and not was.adopted.has(adopted[0])
  event = history.adoption(board, held_back, term.last_adoption)
  proof history_rules.tells_of_adoption(board, held_back, event, was, term, db)
  event
}

// Nobody may be bound who has left or moved to the office, or on the word of someone who has left
// or is being held back. `taken` has the duties that are about to be adopted. A refusal names every
// offer that's in the way.
fn check_nothing_is_in_the_way(
  db: State,
  accounts: Members,
  board: Board,
  term: Term,
  taken: [DutyId],
  held_back: Set<DutyId>,
) {
  proved require every duty: DutyId { taken.has(duty) == term.is_ticked(duty, held_back) }

  claim succeeds
    == ((every duty in taken { not is_from_office(term, accounts, duty) }) and any group: [DutyId] {
      is_staffed(term, accounts, group)
        and (every duty in group { term.adopted.has(duty) or not held_back.has(duty) })
        and every duty in taken { group.has(duty) }
    })

  relied_on = term.relied_on_by(taken)
  refusals = relied_on.filter_map(duty => {
    (lecturer_id, was_adopted) = (term.offers[duty].lecturer_id, term.adopted.has(duty))
    absence = try access.absence_of(accounts, lecturer_id)
    if not absence.affects(was_adopted) { return none }
    has_standby =
      term.standbys.any((id, _) => id.0 == duty and access.absence_of(accounts, id.1) is none)
    absence.advice(
      account.name_of(db, lecturer_id),
      term.duties[duty].title,
      was_adopted,
      has_standby,
    )
  })

  if relied_on.any(duty => held_back.has(duty) and not term.adopted.has(duty)) {
    shortfall = prospects.shortfall(board, held_back) else panic("the board shows it too")
    fail calls.invalid(([shortfall.advice()] + refusals).join(" "))
  }

  prove refusals.is_empty()
    == (is_staffed(term, accounts, relied_on)
      and every duty in taken { not is_from_office(term, accounts, duty) })
  if not refusals.is_empty() { fail calls.invalid(refusals.join(" ")) }
}

// Whether some offers are ticked, none of those is from the office, and all of them would stand
// without the offers that are held back or from disabled accounts.
pub spec fn may_adopt(term: Term, accounts: Members, held_back: Set<DutyId>) -> Bool {
  (any duty: DutyId { term.is_ticked(duty, held_back) })
    and (every duty: DutyId {
      if term.is_ticked(duty, held_back) { not is_from_office(term, accounts, duty) }
    })
    and any group: [DutyId] {
      is_staffed(term, accounts, group)
        and (every duty in group { term.adopted.has(duty) or not held_back.has(duty) })
        and every duty: DutyId {
          if term.is_ticked(duty, held_back) { group.has(duty) }
        }
    }
}

// Whether these offers name only each other, and all their lecturers' accounts are enabled.
spec fn is_staffed(term: Term, accounts: Members, group: [DutyId]) -> Bool {
  term.could_stand(group) and every duty in group {
    term.offers.get(duty) is some(offer) and accounts.get(offer.lecturer_id)?.disabled == false
  }
}

spec fn is_from_office(term: Term, accounts: Members, duty: DutyId) -> Bool {
  term.offers.get(duty) is some(offer)
    and accounts.get(offer.lecturer_id) is some(member)
    and Role.office.rank() <= member.role < Role.head.rank()
}
