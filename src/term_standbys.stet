// Standing by for a duty. Standbys are kept apart from the offers, so nothing that works out what
// stands can count one.
part of term

pub fn Term.standby_for(self, duty: DutyId, lecturer_id: Str) -> Offer {
  pledge = @standbys.get((duty, lecturer_id))
    else fail calls.not_found("That standby has been withdrawn, declined or brought in.")
  Offer { lecturer_id, pledge }
}

pub fn Term.make_standby(edit self, duty: DutyId, standby: Offer) {
  // It's taken whenever someone else has the duty, it's their first, and it names only other
  // duties.
  claim succeeds
    == ((old @duties).has(duty)
      and (old @offers).get(duty) is some(offer)
      and offer.lecturer_id != standby.lecturer_id
      and not (old @standbys).has((duty, standby.lecturer_id))
      and every named in standby.pledge.conditions { named != duty and (old @duties).has(named) })
  claim if succeeds {
    identical(@standbys.get((duty, standby.lecturer_id)), some(standby.pledge))
  }

  _ = @duty(duty)
  holder = @offers.get(duty)?.lecturer_id
    else fail calls.invalid("This duty has no offer now, so you can make one yourself.")
  if holder == standby.lecturer_id {
    fail calls.invalid("You can't stand by for a duty that has your own offer.")
  }

  if @standbys.has((duty, standby.lecturer_id)) {
    fail calls.invalid("You're already standing by for this duty.")
  }

  @check_conditions(duty, standby.pledge)
  @standbys[(duty, standby.lecturer_id)] = standby.pledge
  @offers_revision += 1
}

pub fn Term.change_standby(edit self, duty: DutyId, standby: Offer) {
  claim succeeds
    == ((old @standbys).has((duty, standby.lecturer_id))
      and every named in standby.pledge.conditions { named != duty and (old @duties).has(named) })
  claim if succeeds {
    identical(@standbys.get((duty, standby.lecturer_id)), some(standby.pledge))
  }

  _ = @standby_for(duty, standby.lecturer_id)
  @check_conditions(duty, standby.pledge)
  @standbys[(duty, standby.lecturer_id)] = standby.pledge
  @offers_revision += 1
}

pub fn Term.remove_standby(edit self, duty: DutyId, lecturer_id: Str) {
  claim not @standbys.has((duty, lecturer_id))

  @drop_standby(duty, lecturer_id)
  @offers_revision += 1
}

// Makes a standby the duty's offer, in place of any that it has. `seen_revision` is the
// `offers_revision` that the head was shown. If the duty is adopted, that's a handover, and this
// returns the other duties that it renumbers. The caller refuses it if anything is in the way.
pub fn Term.bring_in(
  edit self,
  duty: DutyId,
  lecturer_id: Str,
  seen_revision: Int,
) -> List<DutyId> {
  claim succeeds
    == (seen_revision == old @offers_revision and (old @standbys).has((duty, lecturer_id)))
  claim if succeeds { has_brought_in(old self, self, (duty, lecturer_id), result) }

  if seen_revision != @offers_revision { fail changed_since_looking() }
  standby = @standby_for(duty, lecturer_id)
  if @adopted.has(duty) and @offers[duty].lecturer_id == lecturer_id {
    panic("nobody stands by for their own offer")
  }

  renumbered: List<DutyId> = if @adopted.has(duty) { @renumber(duty) } else { [] }
  @offers[duty] = standby
  @remove_standby(duty, lecturer_id)
  renumbered
}

// All that `bring_in` does.
pub spec fn has_brought_in(was: Term, now: Term, id: StandbyId, renumbered: [DutyId]) -> Bool {
  has_swapped_in(was, now, id)
    and if was.adopted.has(id.0) {
      was.offers.get(id.0) is some(outgoing)
        and outgoing.lecturer_id != id.1
        and has_renumbered(was, now, id.0, renumbered)
    } else {
      identical(now.adopted, was.adopted)
        and now.last_adoption == was.last_adoption
        and renumbered.is_empty()
    }
}

// The standby is now its duty's offer, word for word, and no other offer or standby has changed.
pub spec fn has_swapped_in(was: Term, now: Term, id: StandbyId) -> Bool {
  pledge = was.standbys.get(id) else return false
  identical(now, Term {
    ..was,
    offers: now.offers,
    standbys: now.standbys,
    adopted: now.adopted,
    last_adoption: now.last_adoption,
    offers_revision: was.offers_revision + 1,
  })
    and identical(now.offers.get(id.0), some(Offer { lecturer_id: id.1, pledge }))
    and (every other: DutyId {
      other == id.0 or identical(now.offers.get(other), was.offers.get(other))
    })
    and ends_one_standby(was, now, id)
}

// That standby has gone, if it was there, and the others are as they were.
pub spec fn ends_one_standby(was: Term, now: Term, id: StandbyId) -> Bool {
  not now.standbys.has(id) and every other: StandbyId {
    other == id or identical(now.standbys.get(other), was.standbys.get(other))
  }
}

// Gives the next number to this adopted duty, and to those that a release would have reopened.
fn Term.renumber(edit self, duty: DutyId) -> List<DutyId> {
  proved require @adopted.has(duty)

  claim identical(self, Term { ..old self, adopted: @adopted, last_adoption: @last_adoption })
  claim has_renumbered(old self, self, duty, result)

  @adopted.swap_remove(duty)
  relying = @unsupported().keys()
  @last_adoption += 1
  settling.mark(edit @adopted, relying, @last_adoption)
  @adopted[duty] = @last_adoption
  relying
}

// The duty and these others have the next number, and the rest are as they were. The others are
// just the adopted offers that rely on it.
pub spec fn has_renumbered(was: Term, now: Term, duty: DutyId, others: [DutyId]) -> Bool {
  now.last_adoption == was.last_adoption + 1
    and (every id in others { id != duty and was.adopted.has(id) })
    and (every id: DutyId {
      now.adopted.get(id)
        == if id == duty or others.has(id) { some(now.last_adoption) } else { was.adopted.get(id) }
    })
    and (every id, offer in was.offers {
      if was.adopted.has(id) and id != duty and not others.has(id) {
        every named in offer.pledge.conditions { named != duty and not others.has(named) }
      }
    })
    and every group: [DutyId] {
      if was.could_stand(group) and every id in group { id != duty and was.adopted.has(id) } {
        every id in group { not others.has(id) }
      }
    }
}

// This duty and all that its offer leads to, whether or not it stands.
pub fn Term.reached_from(self, duty: DutyId) -> List<DutyId> {
  claim result.has(duty) and @names_only_within(result)
  claim every group: [DutyId] {
    if group.has(duty) and @names_only_within(group) {
      every other in result { group.has(other) }
    }
  }

  needs = @needs()
  prove every group: [DutyId] {
    if @names_only_within(group) { settling.is_closed(needs, group) }
  }

  reached = settling.follow(needs, [duty])
  prove every other, offer in @offers {
    if reached.has(other) {
      every named in offer.pledge.conditions { reached.has(named) }
    }
  }

  found = reached.keys().sorted()
  prove every other: DutyId { found.has(other) == reached.has(other) }
  found
}

// This keeps the others in order, which `swap_remove` wouldn't.
fn Term.drop_standby(edit self, duty: DutyId, lecturer_id: Str) {
  claim identical(self, Term { ..old self, standbys: @standbys })
  claim every id: StandbyId {
    identical(
      @standbys.get(id),
      if id.0 == duty and id.1 == lecturer_id { none } else { (old @standbys).get(id) },
    )
  }

  @standbys.retain((id, _) => not (id.0 == duty and id.1 == lecturer_id))
}
