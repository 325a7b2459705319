// What `State.rules` asks of each change to a term. None of this calls the code that makes those
// changes, so a slip there isn't repeated here.
part term_proofs

import server/members { Members }
import ../share/settling { DutyId }
import ./likeness
import ./roles { Role }
import ./term { Offer, StandbyId, Term, has_brought_in }

// All that can happen to a closed term is that it's reopened.
pub fn respects_closing(was: Term, now: Term) -> Bool {
  not was.is_closed or now == Term { ..was, is_closed: now.is_closed }
}

// A name or a title may stay as it was. A new term's duties are copies, so they may too.
pub fn adds_no_blanks(was: Term?, now: Term) -> Bool {
  earlier = was else return not likeness.has_blank(now.name)
  (now.name == earlier.name or not likeness.has_blank(now.name)) and now.duties.all((id, duty) => {
    earlier.duties.get(id)?.title == duty.title or not likeness.has_blank(duty.title)
  })
}

pub fn changes_only_offers_and_standbys(was: Term, now: Term) -> Bool {
  now == Term {
    ..was,
    offers: now.offers,
    standbys: now.standbys,
    offers_revision: now.offers_revision,
  }
}

// An offer that's new or reworded is the caller's own, and doesn't take the place of another's.
// The one exception is that the head may bring in a standby, word for word.
pub fn writes_only_own_offers(was: Term, now: Term, caller: Str, is_head: Bool) -> Bool {
  now.offers.all(
    (duty, offer) => (is_head and was_standby(was, duty, offer)) or match was.offers.get(duty) {
      some(earlier) =>
        earlier == offer or (earlier.lecturer_id == caller and offer.lecturer_id == caller)
      none => offer.lecturer_id == caller
    }
  )
}

fn was_standby(was: Term, duty: DutyId, offer: Offer) -> Bool {
  was.standbys.get((duty, offer.lecturer_id)) == offer.pledge
}

pub fn writes_only_own_standbys(was: Term, now: Term, caller: Str) -> Bool {
  now.standbys.all((id, pledge) => id.1 == caller or was.standbys.get(id) == pledge)
}

pub fn writes_no_offers_or_standbys(was: Term, now: Term) -> Bool {
  now.offers.all((duty, offer) => was.offers.get(duty) == offer)
    and now.standbys.all((id, pledge) => was.standbys.get(id) == pledge)
}

pub fn removes_only_own_offers_and_standbys(was: Term, now: Term, caller: Str) -> Bool {
  was.offers.all((duty, offer) => now.offers.has(duty) or offer.lecturer_id == caller)
    and was.standbys.all((id, _) => now.standbys.has(id) or id.1 == caller)
}

pub fn changes_offers_or_standbys(was: Term, now: Term) -> Bool {
  not (now.offers == was.offers and now.adopted == was.adopted and now.standbys == was.standbys)
}

pub fn counts_changes_to_offers_and_standbys(was: Term, now: Term) -> Bool {
  now.offers_revision > was.offers_revision
    or (now.offers_revision == was.offers_revision and not changes_offers_or_standbys(was, now))
}

pub fn keeps_duties_in_use(was: Term, now: Term) -> Bool {
  was.duties.all((id, duty) => {
    now.duties.get(id) == duty
      or (now.offers.all((taken, offer) => taken != id and not offer.pledge.conditions.has(id))
        and now.standbys.all(((taken, _), pledge) => taken != id and not pledge.conditions.has(id)))
  })
}

// An offer isn't reworded as it's adopted, or for as long as it stays adopted. It can only be
// handed over.
pub fn keeps_adopted_offers(was: Term, now: Term) -> Bool {
  was.offers.all(
    (duty, offer) => not now.adopted.has(duty)
      or now.offers.get(duty) == offer
      or is_handed_over(was, now, duty)
  )
}

// An offer keeps its number for as long as it's adopted, and a new adoption takes the next one.
// `hands_over_cleanly` judges the numbers in a handover.
pub fn keeps_adoption_numbers(was: Term, now: Term) -> Bool {
  if was.adopted.any((duty, _) => is_handed_over(was, now, duty)) { return true }
  now.last_adoption >= was.last_adoption and now.adopted.all((duty, number) => {
    number == (was.adopted.get(duty) else was.last_adoption + 1)
  })
}

// Whether the duty was adopted, and now has another lecturer's standby as its offer.
fn is_handed_over(was: Term, now: Term, duty: DutyId) -> Bool {
  was.adopted.has(duty)
    and was.offers.get(duty) is some(earlier)
    and now.offers.get(duty) is some(offer)
    and earlier.lecturer_id != offer.lecturer_id
    and was_standby(was, duty, offer)
}

// A handover frees only the outgoing lecturer, and binds only the incoming one. It takes the next
// number, and renumbers nothing that could stand without that duty.
pub fn hands_over_cleanly(was: Term, now: Term) -> Bool {
  was.adopted.all(
    (duty, _) => not is_handed_over(was, now, duty) or is_clean_handover(was, now, duty)
  )
}

fn is_clean_handover(was: Term, now: Term, duty: DutyId) -> Bool {
  now.last_adoption == was.last_adoption + 1
    and now.adopted.get(duty) == now.last_adoption
    and was.offers.all((other, offer) => other == duty or now.offers.get(other) == offer)
    and now.offers.all((other, _) => was.offers.has(other))
    and was.adopted.all((other, _) => now.adopted.has(other))
    and now.adopted.all((other, number) => {
      was.adopted.get(other) is some(earlier) and (number == earlier or number == now.last_adoption)
    })
    and renumbers_only_what_relied(was, now, duty)
}

fn renumbers_only_what_relied(was: Term, now: Term, duty: DutyId) -> Bool {
  claim result == every group: [DutyId] {
    if is_independent(was, duty, group) {
      every other in group { now.adopted.get(other) == was.adopted.get(other) }
    }
  }

  others = Set.of(was.adopted.keys()).filter(other => other != duty)
  independent = largest_group(was, others)
  prove every group: [DutyId] {
    is_independent(was, duty, group) == is_group_among(was, others, group)
  }

  prove is_independent(was, duty, independent.keys())
  independent.all(other => now.adopted.get(other) == was.adopted.get(other))
}

// Whether these are adopted offers that could stand without the duty.
spec fn is_independent(was: Term, duty: DutyId, group: [DutyId]) -> Bool {
  was.could_stand(group) and every other in group { other != duty and was.adopted.has(other) }
}

// An offer stays adopted unless it's released, or relies on one that is, however indirectly.
pub fn reopens_only_what_relied(was: Term, now: Term) -> Bool {
  claim result == every group: [DutyId] {
    if is_untouched(was, now, group) {
      every duty in group { now.adopted.has(duty) }
    }
  }

  remaining = Set.of(was.adopted.keys()).filter(duty => now.offers.has(duty))
  untouched = largest_group(was, remaining)
  prove every group: [DutyId] {
    is_untouched(was, now, group) == is_group_among(was, remaining, group)
  }

  prove is_untouched(was, now, untouched.keys())
  untouched.all(duty => now.adopted.has(duty))
}

// Whether these are adopted offers that name only each other, and none of them has been removed.
// It wouldn't do to ask that each reopened offer names another, since a circle does that by itself.
pub spec fn is_untouched(was: Term, now: Term, group: [DutyId]) -> Bool {
  was.could_stand(group) and every duty in group { was.adopted.has(duty) and now.offers.has(duty) }
}

pub fn all_that_can_stand(saved: Term) -> Set<DutyId> {
  claim every duty: DutyId { result.has(duty) == saved.can_stand(duty) }

  largest_group(saved, Set.of(saved.offers.keys()))
}

// The most of these duties whose offers name only each other.
fn largest_group(saved: Term, among: Set<DutyId>) -> Set<DutyId> {
  claim is_group_among(saved, among, result.keys())
  claim every group: [DutyId] {
    if is_group_among(saved, among, group) {
      every duty in group { result.has(duty) }
    }
  }

  var kept = copy among
  loop {
    invariant every duty in kept { among.has(duty) }
    invariant every group: [DutyId] {
      if is_group_among(saved, among, group) {
        every duty in group { kept.has(duty) }
      }
    }

    if kept.all(duty => names_only(saved, duty, kept)) { return kept }
    prove every group: [DutyId] {
      if is_group_among(saved, among, group) {
        every duty in group { names_only(saved, duty, kept) }
      }
    }

    kept = kept.filter(duty => names_only(saved, duty, kept))
  }
}

spec fn is_group_among(saved: Term, among: Set<DutyId>, group: [DutyId]) -> Bool {
  saved.could_stand(group) and every duty in group { among.has(duty) }
}

fn names_only(saved: Term, duty: DutyId, group: Set<DutyId>) -> Bool {
  saved.offers.get(duty) is some(offer) and offer.pledge.conditions.all(named => group.has(named))
}

// Whether this change binds the duty's lecturer, by an adoption or a handover.
fn is_newly_bound(was: Term, now: Term, duty: DutyId) -> Bool {
  now.adopted.has(duty) and (not was.adopted.has(duty) or is_handed_over(was, now, duty))
}

// No offer that this change adopts is from someone in the office.
pub fn binds_nobody_in_office(was: Term, now: Term, accounts: Members) -> Bool {
  now.offers.all((duty, offer) => {
    if not is_newly_bound(was, now, duty) { return true }
    member = accounts.get(offer.lecturer_id) else return true
    not (Role.office.rank() <= member.role < Role.head.rank())
  })
}

// No offer that this change adopts is from a disabled account, or relies on one, however
// indirectly.
pub fn relies_on_no_leaver(was: Term, now: Term, accounts: Members) -> Bool {
  if now.adopted.all((duty, _) => not is_newly_bound(was, now, duty)) { return true }
  hollow = resting_on_leavers(now, accounts)
  now.adopted.all((duty, _) => not is_newly_bound(was, now, duty) or not hollow.has(duty))
}

// Whether these offers name only each other, and none of them is from a disabled account.
pub spec fn stands_without_leavers(saved: Term, accounts: Members, group: [DutyId]) -> Bool {
  saved.names_only_within(group)
    and every duty in group { not is_from_leaver(saved, accounts, duty) }
}

// The offers from disabled accounts, those that name them, and so on.
fn resting_on_leavers(saved: Term, accounts: Members) -> Set<DutyId> {
  claim every duty, _ in saved.offers {
    if is_from_leaver(saved, accounts, duty) or names_any(saved, duty, result) { result.has(duty) }
  }

  claim every group: [DutyId] {
    if stands_without_leavers(saved, accounts, group) {
      every duty in group { not result.has(duty) }
    }
  }

  var found = Set<DutyId>()
  loop {
    invariant every group: [DutyId] {
      if stands_without_leavers(saved, accounts, group) {
        every duty in group { not found.has(duty) }
      }
    }

    prove every group: [DutyId] {
      if stands_without_leavers(saved, accounts, group) {
        every duty in group { not names_any(saved, duty, found) }
      }
    }

    next = Set.of(saved.offers.keys()).filter(duty => {
      is_from_leaver(saved, accounts, duty) or names_any(saved, duty, found)
    })

    if next.all(duty => found.has(duty)) { return found }
    found = next
  }
}

fn is_from_leaver(saved: Term, accounts: Members, duty: DutyId) -> Bool {
  saved.offers.get(duty) is some(offer) and accounts.get(offer.lecturer_id)?.disabled == true
}

fn names_any(saved: Term, duty: DutyId, group: Set<DutyId>) -> Bool {
  saved.offers.get(duty) is some(offer) and offer.pledge.conditions.any(named => group.has(named))
}

// Every adopted offer has all its conditions met by offers that were adopted with it or earlier.
pub fn meets_every_condition(saved: Term) -> Bool {
  saved.adopted.all((duty, number) => {
    offer = saved.offers.get(duty) else return false
    number <= saved.last_adoption
      and offer.pledge.conditions.all(
        named => saved.adopted.get(named) is some(met) and met <= number
      )
  })
}

// Every offer takes a listed duty, and names only other listed duties.
pub fn offers_only_listed_duties(saved: Term) -> Bool {
  saved.offers.all((duty, offer) => {
    saved.duties.has(duty)
      and offer.pledge.conditions.all(named => named != duty and saved.duties.has(named))
  })
}

// So does every standby, and it isn't from the lecturer who has the duty's offer.
pub fn has_sound_standbys(saved: Term) -> Bool {
  saved.standbys.all(((duty, lecturer_id), pledge) => {
    saved.duties.has(duty)
      and pledge.conditions.all(named => named != duty and saved.duties.has(named))
      and saved.offers.get(duty)?.lecturer_id != lecturer_id
  })
}

// What holds of every saved term.
pub spec fn is_valid(saved: Term) -> Bool {
  offers_only_listed_duties(saved) and meets_every_condition(saved) and has_sound_standbys(saved)
}
