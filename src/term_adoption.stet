// Adopting the offers that stand, and releasing someone from one.
part of term

// Adopts every offer that stands, and returns their duties. `seen_revision` is the
// `offers_revision` that the head was shown.
pub fn Term.adopt(edit self, seen_revision: Int) -> List<DutyId> {
  claim if seen_revision != old @offers_revision { fails }

  if seen_revision != @offers_revision { fail changed_since_looking() }
  standing = @standing()
  if standing.is_empty() {
    fail calls.invalid("No offer can stand yet, so there's nothing to adopt.")
  }

  @last_adoption += 1
  settling.mark(edit @adopted, standing, @last_adoption)
  @offers_revision += 1
  standing
}

// Ends an adopted offer. The adopted offers that relied on it, directly or not, are open again, and
// this returns their duties.
pub fn Term.release(edit self, duty: DutyId, seen_revision: Int) -> List<DutyId> {
  if seen_revision != @offers_revision { fail changed_since_looking() }
  if not @adopted.has(duty) { fail calls.invalid("That offer hasn't been adopted.") }
  @adopted.swap_remove(duty)
  @remove_offer(duty)
  unsupported = settling.settle(@needs().filter((taken, _) => @adopted.has(taken)))
  @adopted.retain((taken, _) => not unsupported.has(taken))
  unsupported.keys()
}

// The duties whose offers survive, and haven't been adopted yet.
fn Term.standing(self) -> List<DutyId> {
  set_aside = settling.settle(@needs())
  @offers.keys().filter(duty => not set_aside.has(duty) and not @adopted.has(duty))
}

fn changed_since_looking() -> calls.CallError {
  calls.invalid("An offer has changed since you looked, so nothing was done. Please look again.")
    .with_code("changed_elsewhere")
}
