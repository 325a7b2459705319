// Making, changing and removing a term's offers.
part of term

pub fn Term.offer_for(self, duty: DutyId) -> Offer {
  @offers.get(duty) else fail calls.not_found("That offer has been withdrawn.")
}

pub fn Term.make_offer(edit self, duty: DutyId, offer: Offer) {
  // An offer is taken whenever its duty is free and it names only other duties.
  claim succeeds
    == ((old @duties).has(duty)
      and not (old @offers).has(duty)
      and every named in offer.pledge.conditions { named != duty and (old @duties).has(named) })
  claim if succeeds { identical(@offers.get(duty), some(offer)) }
  claim if succeeds and term_rules.has_sound_standbys(old self) {
    term_rules.has_sound_standbys(self)
  }

  claim if succeeds { ends_one_standby(old self, self, (duty, offer.lecturer_id)) }
  claim if succeeds and meets_every_condition(old self) { meets_every_condition(self) }

  _ = @duty(duty)
  if @offers.has(duty) {
    fail calls.invalid("Someone has just made an offer for this duty.")
  }

  @check_conditions(duty, offer.pledge)
  @drop_standby(duty, offer.lecturer_id)
  @offers[duty] = offer
  @offers_revision += 1
}

pub fn Term.change_offer(edit self, duty: DutyId, pledge: Pledge) {
  // A change is taken whenever the offer is still open and it names only other duties.
  claim succeeds
    == ((old @offers).has(duty)
      and not (old @adopted).has(duty)
      and every named in pledge.conditions { named != duty and (old @duties).has(named) })
  claim if succeeds { @offers.get(duty)?.pledge == pledge }
  claim if succeeds and meets_every_condition(old self) { meets_every_condition(self) }

  offer = @offer_for(duty)
  @check_is_not_adopted(duty)
  @check_conditions(duty, pledge)
  @offers[duty] = Offer { ..offer, pledge }
  @offers_revision += 1
}

pub fn Term.remove_offer(edit self, duty: DutyId) {
  claim succeeds == not (old @adopted).has(duty)
  claim if succeeds { not @offers.has(duty) }
  claim if succeeds and meets_every_condition(old self) { meets_every_condition(self) }

  @check_is_not_adopted(duty)
  @offers.swap_remove(duty)
  @offers_revision += 1
}

fn Term.check_is_not_adopted(self, duty: DutyId) {
  if @adopted.has(duty) {
    fail calls.invalid("That offer has been adopted, and colleagues may be relying on it.")
  }
}

fn Term.check_conditions(self, duty: DutyId, pledge: Pledge) {
  if pledge.conditions.has(duty) {
    fail calls.invalid("An offer can't depend on the duty that it takes.")
  }

  if not pledge.conditions.all(named => @duties.has(named)) {
    fail calls.invalid("One of the duties that you named has been removed.")
  }
}

pub fn Term.needs(self) -> Needs {
  claim every duty: DutyId { result.has(duty) == @offers.has(duty) }
  claim every duty, offer in @offers {
    result.get(duty) is some(listed)
      and every named: DutyId { listed.has(named) == offer.pledge.conditions.has(named) }
  }

  var needs = Needs()
  for duty, offer in @offers { needs[duty] = offer.pledge.conditions.keys() }
  needs
}

pub fn Term.status_of(self, duty: DutyId, set_aside: Rounds) -> Status {
  if not @offers.has(duty) { return :vacant }
  if @adopted.has(duty) { return :adopted }
  if set_aside.has(duty) { :blocked } else { :standing }
}
