// Why bringing a standby in passes the rules about adopted offers. `was` and `now` are the term
// before and after the change. None of this is ever run.
part of term_rules

pub proof fn allows_bringing_in(was: Term, now: Term, id: StandbyId, renumbered: [DutyId]) {
  require has_brought_in(was, now, id, renumbered)
  require if was.adopted.has(id.0) and was.standbys.get(id) is some(pledge) {
    every named in pledge.conditions { was.adopted.has(named) }
  }

  claim every duty: DutyId {
    is_newly_bound(was, now, duty) == (duty == id.0 and was.adopted.has(duty))
  }

  claim spares_adopted_offers(was, now)
  claim if is_valid(was) { is_valid(now) }

  prove every duty: DutyId {
    is_handed_over(was, now, duty) == (duty == id.0 and was.adopted.has(duty))
  }

  prove every duty: DutyId { now.adopted.has(duty) == was.adopted.has(duty) }
  prove reopens_only_what_relied(was, now)

  if was.adopted.has(id.0) {
    handover_is_clean(was, now, id, renumbered)
    handover_meets_conditions(was, now, id, renumbered)
  }

  prove hands_over_cleanly(was, now)
  prove if meets_every_condition(was) { meets_every_condition(now) }
}

pub spec fn spares_adopted_offers(was: Term, now: Term) -> Bool {
  keeps_adopted_offers(was, now)
    and keeps_adoption_numbers(was, now)
    and hands_over_cleanly(was, now)
    and reopens_only_what_relied(was, now)
}

proof fn handover_is_clean(was: Term, now: Term, id: StandbyId, renumbered: [DutyId]) {
  require has_brought_in(was, now, id, renumbered) and was.adopted.has(id.0)

  claim is_clean_handover(was, now, id.0)

  prove every group: [DutyId] {
    if is_independent(was, id.0, group) {
      every duty in group { not renumbered.has(duty) }
    }
  }

  prove renumbers_only_what_relied(was, now, id.0)
  prove was.offers.all((other, offer) => other == id.0 or now.offers.get(other) == offer)
  prove now.offers.all((other, _) => was.offers.has(other))
  prove now.adopted.all((other, _) => was.adopted.has(other))
}

proof fn handover_meets_conditions(was: Term, now: Term, id: StandbyId, renumbered: [DutyId]) {
  require has_brought_in(was, now, id, renumbered) and was.adopted.has(id.0)
  require was.standbys.get(id) is some(pledge)
    and every named in pledge.conditions { was.adopted.has(named) }

  claim if meets_every_condition(was) { meets_every_condition(now) }

  if not meets_every_condition(was) { return }
  prove every duty, number in now.adopted { now.offers.has(duty) and number <= now.last_adoption }
  prove every duty, offer in now.offers {
    if now.adopted.has(duty) {
      every named in offer.pledge.conditions { now.adopted.has(named) }
    }
  }

  prove every duty, offer in now.offers {
    if now.adopted.get(duty) is some(number) and number != now.last_adoption {
      every named in offer.pledge.conditions {
        now.adopted.get(named) is some(met) and met <= number
      }
    }
  }
}
