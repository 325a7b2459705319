// Standing by for a duty. Standbys are kept apart from the offers, so nothing that works out what
// stands can count one.
part of term

pub fn Term.standby_for(self, duty: DutyId, lecturer_id: Str) -> Offer {
  pledge = @standbys.get((duty, lecturer_id))
    else fail calls.not_found("That standby has been withdrawn, declined or brought in.")
  Offer { lecturer_id, pledge }
}

pub fn Term.make_standby(edit self, duty: DutyId, standby: Offer) {
  // It's taken whenever someone else has the duty, it's their first, and it names only other
  // duties.
  claim succeeds
    == ((old @duties).has(duty)
      and (old @offers).get(duty) is some(offer)
      and offer.lecturer_id != standby.lecturer_id
      and not (old @standbys).has((duty, standby.lecturer_id))
      and every named in standby.pledge.conditions { named != duty and (old @duties).has(named) })
  claim if succeeds { @standbys.get((duty, standby.lecturer_id)) == standby.pledge }

  _ = @duty(duty)
  holder = @offers.get(duty)?.lecturer_id
    else fail calls.invalid("This duty has no offer now, so you can make one yourself.")
  if holder == standby.lecturer_id {
    fail calls.invalid("You can't stand by for a duty that has your own offer.")
  }

  if @standbys.has((duty, standby.lecturer_id)) {
    fail calls.invalid("You're already standing by for this duty.")
  }

  @check_conditions(duty, standby.pledge)
  @standbys[(duty, standby.lecturer_id)] = standby.pledge
  @offers_revision += 1
}

pub fn Term.change_standby(edit self, duty: DutyId, standby: Offer) {
  claim succeeds
    == ((old @standbys).has((duty, standby.lecturer_id))
      and every named in standby.pledge.conditions { named != duty and (old @duties).has(named) })
  claim if succeeds { @standbys.get((duty, standby.lecturer_id)) == standby.pledge }

  _ = @standby_for(duty, standby.lecturer_id)
  @check_conditions(duty, standby.pledge)
  @standbys[(duty, standby.lecturer_id)] = standby.pledge
  @offers_revision += 1
}

pub fn Term.remove_standby(edit self, duty: DutyId, lecturer_id: Str) {
  claim not @standbys.has((duty, lecturer_id))

  @drop_standby(duty, lecturer_id)
  @offers_revision += 1
}

// Makes a standby the duty's offer, in place of any that it has. `seen_revision` is the
// `offers_revision` that the head was shown. If the duty is adopted, that's a handover, and this
// returns the other duties that it renumbers. The caller refuses it if anything is in the way.
pub fn Term.bring_in(
  edit self,
  duty: DutyId,
  lecturer_id: Str,
  seen_revision: Int,
) -> List<DutyId> {
  if seen_revision != @offers_revision { fail changed_since_looking() }
  @offers[duty] = @standby_for(duty, lecturer_id)
  @remove_standby(duty, lecturer_id)
  if @adopted.has(duty) { @renumber(duty) } else { [] }
}

// Gives the next number to this adopted duty, and to those that a release would have reopened.
fn Term.renumber(edit self, duty: DutyId) -> List<DutyId> {
  @adopted.swap_remove(duty)
  relying = @unsupported().keys()
  @last_adoption += 1
  settling.mark(edit @adopted, relying, @last_adoption)
  @adopted[duty] = @last_adoption
  relying
}

// This keeps the others in order, which `swap_remove` wouldn't.
fn Term.drop_standby(edit self, duty: DutyId, lecturer_id: Str) {
  @standbys.retain((id, _) => not (id.0 == duty and id.1 == lecturer_id))
}
