// Adopting the offers that stand, and releasing someone from one.
part of term

// The duties whose offers stand and aren't held back. `seen_revision` is the `offers_revision` that
// the head was shown.
pub fn Term.ticked(self, seen_revision: Int, held_back: Set<DutyId>) -> List<DutyId> {
  claim if seen_revision != @offers_revision { fails }

  // Nobody else is left out whose offer could have stood in any group, such as a circle.
  claim every group: [DutyId] {
    if succeeds and @could_stand(group) {
      every duty in group {
        result.has(duty) or @adopted.has(duty) or held_back.has(duty)
      }
    }
  }

  // It's only refused if an offer has changed, or if no group has anything new to adopt.
  claim every group: [DutyId] {
    if fails and seen_revision == @offers_revision and @could_stand(group) {
      every duty in group { @adopted.has(duty) or held_back.has(duty) }
    }
  }

  // The offers that are ready are those that the board shows as standing.
  claim every duty: DutyId {
    if succeeds {
      result.has(duty) == (@is_ready(duty) and not held_back.has(duty))
    }
  }

  if seen_revision != @offers_revision { fail changed_since_looking() }
  standing = @standing()
  if standing.is_empty() {
    fail calls.invalid("No offer can stand yet, so there's nothing to adopt.")
  }

  found = standing.filter(duty => not held_back.has(duty))
  if found.is_empty() {
    fail calls.invalid("No offer is ticked, so there's nothing to adopt.")
  }

  found
}

// Adopts these open offers, under the next number.
pub fn Term.adopt(edit self, duties: [DutyId]) {
  proved require every duty in duties {
    not @adopted.has(duty)
      and @offers.get(duty) is some(offer)
      and every named in offer.pledge.conditions { duties.has(named) or @adopted.has(named) }
  }

  claim if meets_every_condition(old self) { meets_every_condition(self) }
  claim every duty: DutyId {
    @adopted.get(duty)
      == if duties.has(duty) { some(@last_adoption) } else { (old @adopted).get(duty) }
  }

  // What was adopted earlier stays as it was, and so does every offer and standby.
  claim identical(self, Term {
    ..old self,
    adopted: @adopted,
    last_adoption: old @last_adoption + 1,
    offers_revision: old @offers_revision + 1,
  })

  claim every duty, number in old @adopted { @adopted.get(duty) == number }

  @last_adoption += 1
  settling.mark(edit @adopted, duties, @last_adoption)
  @offers_revision += 1
}

// The ticked offers have the next number, and nothing else has changed.
pub spec fn has_adopted_ticked(was: Term, now: Term, held_back: Set<DutyId>) -> Bool {
  identical(now, Term {
    ..was,
    adopted: now.adopted,
    last_adoption: was.last_adoption + 1,
    offers_revision: was.offers_revision + 1,
  })
    and every duty: DutyId {
      now.adopted.get(duty)
        == if was.is_ticked(duty, held_back) {
          some(now.last_adoption)
        } else {
          was.adopted.get(duty)
        }
    }
}

// Ends an adopted offer. The adopted offers that relied on it, directly or not, are open again, and
// this returns their duties.
pub fn Term.release(edit self, duty: DutyId, seen_revision: Int) -> List<DutyId> {
  claim succeeds == (seen_revision == old @offers_revision and (old @adopted).has(duty))
  claim if succeeds and meets_every_condition(old self) { meets_every_condition(self) }

  // That offer goes, and no other.
  claim every other: DutyId {
    if succeeds {
      @offers.get(other) == if other == duty { none } else { (old @offers).get(other) }
    }
  }

  // Adopted offers that can stand together without it stay adopted, under their own numbers.
  claim every group: [DutyId] {
    if succeeds and term_rules.is_untouched(old self, self, group) {
      every kept in group { @adopted.has(kept) }
    }
  }

  claim every kept, number in @adopted { (old @adopted).get(kept) == number }

  // The result is the rest.
  claim every other: DutyId {
    if succeeds {
      result.has(other) == (other != duty and (old @adopted).has(other) and not @adopted.has(other))
    }
  }

  if seen_revision != @offers_revision { fail changed_since_looking() }
  if not @adopted.has(duty) { fail calls.invalid("That offer hasn't been adopted.") }
  @adopted.swap_remove(duty)
  @remove_offer(duty)
  unsupported = @unsupported()
  @adopted.retain((taken, _) => not unsupported.has(taken))
  proof dropping_keeps_conditions_met(old self, self)
  unsupported.keys()
}

// The duties whose offers survive, and haven't been adopted yet.
fn Term.standing(self) -> List<DutyId> {
  claim every duty: DutyId { result.has(duty) == @is_ready(duty) }
  claim every duty in result {
    not @adopted.has(duty)
      and @offers.get(duty) is some(offer)
      and every named in offer.pledge.conditions { result.has(named) or @adopted.has(named) }
  }

  claim every group: [DutyId] {
    if @could_stand(group) {
      every duty in group { result.has(duty) or @adopted.has(duty) }
    }
  }

  set_aside = @set_aside()
  found = @offers.keys().filter(duty => not set_aside.has(duty) and not @adopted.has(duty))
  prove every duty: DutyId {
    found.has(duty) == (@offers.has(duty) and not set_aside.has(duty) and not @adopted.has(duty))
  }

  found
}

// The smallest group that these offers could stand in: they, and all that they rely on.
pub fn Term.relied_on_by(self, duties: [DutyId]) -> List<DutyId> {
  proved require every duty in duties { @can_stand(duty) }

  claim @could_stand(result) and every duty in duties { result.has(duty) }
  claim every group: [DutyId] {
    if @could_stand(group) and every duty in duties { group.has(duty) } {
      every duty in result { group.has(duty) }
    }
  }

  needs = @needs()
  prove every group: [DutyId] {
    if @could_stand(group) { settling.is_closed(needs, group) }
  }

  // No chain from an offer that can stand ends at a vacant duty.
  spec survivors = @offers.keys().filter(duty => @can_stand(duty))
  prove every duty: DutyId { survivors.has(duty) == @can_stand(duty) }
  prove @could_stand(survivors)

  reached = settling.follow(needs, duties)
  prove every duty in reached { @offers.has(duty) }
  prove every duty, offer in @offers {
    if reached.has(duty) {
      every named in offer.pledge.conditions { reached.has(named) }
    }
  }

  found = reached.keys().sorted()
  prove every duty: DutyId { found.has(duty) == reached.has(duty) }
  found
}

// The offers that can't stand, each with the round that found that out.
pub fn Term.set_aside(self) -> Rounds {
  claim every duty: DutyId {
    result.has(duty) == (@offers.has(duty) and not @can_stand(duty))
  }

  claim every duty, offer in @offers {
    result.has(duty) == any named in offer.pledge.conditions { not @can_stand(named) }
  }

  needs = @needs()
  rounds = settling.settle(needs)
  prove every group: [DutyId] {
    if @could_stand(group) { settling.supports_itself(needs, group) }
  }

  prove every duty, offer in @offers {
    if not rounds.has(duty) {
      every named in offer.pledge.conditions { @offers.has(named) and not rounds.has(named) }
    }
  }

  // What's left is itself a group that could stand.
  spec survivors = @offers.keys().filter(duty => not rounds.has(duty))
  prove every duty: DutyId {
    survivors.has(duty) == (@offers.has(duty) and not rounds.has(duty))
  }

  prove @could_stand(survivors)
  prove every duty: DutyId {
    @can_stand(duty) == (@offers.has(duty) and not rounds.has(duty))
  }

  prove every duty, _ in rounds {
    needs.get(duty) is some(conditions)
      and any named in conditions { not needs.has(named) or rounds.has(named) }
  }

  prove every duty, offer in @offers {
    if rounds.has(duty) {
      any named in offer.pledge.conditions { not @offers.has(named) or rounds.has(named) }
    }
  }

  rounds
}

// The adopted offers whose conditions aren't all met by other adopted offers.
fn Term.unsupported(self) -> Rounds {
  claim every duty, offer in @offers {
    if @adopted.has(duty) and not result.has(duty) {
      every named in offer.pledge.conditions { @adopted.has(named) and not result.has(named) }
    }
  }

  claim every duty, _ in result { @adopted.has(duty) }
  claim every group: [DutyId] {
    if @could_stand(group) and every duty in group { @adopted.has(duty) } {
      every duty in group { not result.has(duty) }
    }
  }

  needs = @needs().filter((duty, _) => @adopted.has(duty))
  prove every group: [DutyId] {
    if @could_stand(group) and every duty in group { @adopted.has(duty) } {
      settling.supports_itself(needs, group)
    }
  }

  settling.settle(needs)
}

// Whether an adoption should take in this duty's offer.
pub spec fn Term.is_ready(self, duty: DutyId) -> Bool {
  @can_stand(duty) and not @adopted.has(duty)
}

pub spec fn Term.is_ticked(self, duty: DutyId, held_back: Set<DutyId>) -> Bool {
  @is_ready(duty) and not held_back.has(duty)
}

pub spec fn Term.can_stand(self, duty: DutyId) -> Bool {
  any group: [DutyId] { @could_stand(group) and group.has(duty) }
}

// Whether each of these duties has an offer that names only others of them.
pub spec fn Term.could_stand(self, group: [DutyId]) -> Bool {
  every duty in group {
    @offers.get(duty) is some(offer) and every named in offer.pledge.conditions { group.has(named) }
  }
}

// The same, except that some of the duties may have no offer.
pub spec fn Term.names_only_within(self, group: [DutyId]) -> Bool {
  every duty in group {
    if @offers.get(duty) is some(offer) {
      every named in offer.pledge.conditions { group.has(named) }
    }
  }
}

// Offers can stop being adopted, so long as none that's left names one of them.
proof fn dropping_keeps_conditions_met(was: Term, now: Term) {
  require now.last_adoption == was.last_adoption
  require every duty, number in now.adopted {
    was.adopted.get(duty) == number and identical(now.offers.get(duty), was.offers.get(duty))
  }

  require every duty, offer in now.offers {
    if now.adopted.has(duty) {
      every named in offer.pledge.conditions { now.adopted.has(named) }
    }
  }

  claim if meets_every_condition(was) { meets_every_condition(now) }
}

fn changed_since_looking() -> calls.CallError {
  calls.invalid("An offer has changed since you looked, so nothing was done. Please look again.")
    .with_code("changed_elsewhere")
}
