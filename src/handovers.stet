// What may stop the head from bringing a standby in, and what the history says if nothing does.
import calls
import server/members { Members }
import ../share/absence { bar_to_handover }
import ../share/board { Board }
import ../share/duty { Reason }
import ../share/event { Event }
import ../share/settling { DutyId }
import ../share/wording
import ./access
import ./account
import ./boards
import ./history
import ./history_rules
import ./roles { Role }
import ./state { State }
import ./term { StandbyId, Term, has_swapped_in }
import ./term_rules

// Brings the standby in, and returns the history's line. `board` shows the term as it was.
pub fn step_in(
  db: State,
  accounts: Members,
  board: Board,
  edit term: Term,
  id: StandbyId,
  seen_revision: Int,
  reason: Reason,
) -> Event {
  proved require boards.is_true_of(board, db, term)

  claim succeeds
    == (seen_revision == old term.offers_revision and is_unhindered(old term, accounts, id))
  claim if succeeds { has_swapped_in(old term, term, id) }

  claim if succeeds { term_rules.spares_adopted_offers(old term, term) }
  claim if succeeds {
    term_rules.relies_on_no_leaver(old term, term, accounts)
      and term_rules.binds_nobody_in_office(old term, term, accounts)
  }

  claim if succeeds and term_rules.is_valid(old term) {
    term_rules.is_valid(term) and history_rules.tells_the_change(result, old term, term, db)
  }

  (duty, lecturer_id) = id
  (had_offer, is_handover) = (term.offers.has(duty), term.adopted.has(duty))
  spec was = term
  renumbered = term.bring_in(duty, lecturer_id, seen_revision)
  prove every group: [DutyId] {
    spares_leavers(term, accounts, duty, group) == would_spare_leavers(was, accounts, id, group)
  }

  prove every other: DutyId { term.adopted.has(other) == was.adopted.has(other) }
  prove can_step_in(term, accounts, duty) == is_unhindered(was, accounts, id)
  check_can_step_in(db, accounts, term, duty)
  proof term_rules.allows_bringing_in(was, term, id, renumbered)
  prove every group: [DutyId] {
    if spares_leavers(term, accounts, duty, group) {
      term_rules.stands_without_leavers(term, accounts, group)
    }
  }

  prove term_rules.relies_on_no_leaver(was, term, accounts)
  prove term_rules.binds_nobody_in_office(was, term, accounts)
  incoming = history.mention_standby(board, duty, boards.shown_offer(db, term.offers[duty]))
  proof history_rules.standby_mention_is_true(incoming, board, duty, term.offers[duty], was, db)
  event: Event = if is_handover {
    others = history.mention_each(board, renumbered)
    :handed_over(incoming, history.mention(board, duty), reason, term.last_adoption, others)
  } else if had_offer {
    :brought_in(incoming, history.mention(board, duty), reason)
  } else {
    :brought_in(incoming, none, reason)
  }

  proof history_rules.tells_of_bringing_in(board, id, renumbered, event, was, term, db)
  event
}

// The duty's offer has just been brought in, so the outgoing one can't count against it. A refusal
// names all that's in the way.
fn check_can_step_in(db: State, accounts: Members, term: Term, duty: DutyId) {
  proved require term.offers.has(duty)

  claim succeeds == can_step_in(term, accounts, duty)

  offer = term.offers[duty]
  var refusals = List<Text>()
  if access.absence_of(accounts, offer.lecturer_id) is some(found) {
    refusals.push(found.bar_to_standby(account.name_of(db, offer.lecturer_id)))
  }

  if term.adopted.has(duty) {
    unadopted = offer.pledge.conditions.keys().filter(named => not term.adopted.has(named))
    if not unadopted.is_empty() {
      titles = unadopted.map(named => Text(term.duties[named].title))
      refusals.push(wording.not_adopted(titles.sorted()))
    }

    refusals.append(leavers_behind(db, accounts, term, duty))
  }

  if not refusals.is_empty() { fail calls.invalid(refusals.join(" ")) }
}

// A sentence for each other offer from a disabled account that this duty's relies on.
fn leavers_behind(db: State, accounts: Members, term: Term, duty: DutyId) -> List<Text> {
  claim result.is_empty() == any group: [DutyId] { spares_leavers(term, accounts, duty, group) }

  reached = term.reached_from(duty)
  refusals = reached.filter_map(other => {
    lecturer_id = (try term.offers.get(other)).lecturer_id
    if other == duty or access.absence_of(accounts, lecturer_id) != :disabled { return none }
    bar_to_handover(account.name_of(db, lecturer_id), term.duties[other].title)
  })

  prove refusals.is_empty() == spares_leavers(term, accounts, duty, reached)
  refusals
}

// Whether there's such a standby, and its lecturer is here. For a handover, its conditions have to
// be adopted too, and lead to no disabled account.
pub spec fn is_unhindered(term: Term, accounts: Members, id: StandbyId) -> Bool {
  pledge = term.standbys.get(id) else return false
  is_here(accounts, id.1)
    and if term.adopted.has(id.0) {
      (every named in pledge.conditions { term.adopted.has(named) })
        and any group: [DutyId] { would_spare_leavers(term, accounts, id, group) }
    }
}

// Whether the group has all that the standby would rely on, and all from enabled accounts. The
// outgoing offer doesn't count.
spec fn would_spare_leavers(term: Term, accounts: Members, id: StandbyId, group: [DutyId]) -> Bool {
  pledge = term.standbys.get(id) else return false
  group.has(id.0)
    and (every named in pledge.conditions { group.has(named) })
    and every duty in group {
      if duty != id.0 and term.offers.get(duty) is some(offer) {
        accounts.get(offer.lecturer_id)?.disabled == false
          and every named in offer.pledge.conditions { group.has(named) }
      }
    }
}

// The same two, once the standby is the duty's offer.
spec fn can_step_in(term: Term, accounts: Members, duty: DutyId) -> Bool {
  offer = term.offers.get(duty) else return false
  is_here(accounts, offer.lecturer_id)
    and if term.adopted.has(duty) {
      (every named in offer.pledge.conditions { term.adopted.has(named) })
        and any group: [DutyId] { spares_leavers(term, accounts, duty, group) }
    }
}

spec fn spares_leavers(term: Term, accounts: Members, duty: DutyId, group: [DutyId]) -> Bool {
  group.has(duty) and term.names_only_within(group) and every other in group {
    if other != duty and term.offers.get(other) is some(offer) {
      accounts.get(offer.lecturer_id)?.disabled == false
    }
  }
}

spec fn is_here(accounts: Members, member_id: Str) -> Bool {
  member = accounts.get(member_id) else return false
  not member.disabled and not (Role.office.rank() <= member.role < Role.head.rank())
}
