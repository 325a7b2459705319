// Adopting the offers that stand.
part of term

// Adopts every offer that stands, and returns their duties. `seen_revision` is the
// `offers_revision` that the head was shown.
pub fn Term.adopt(edit self, seen_revision: Int) -> List<DutyId> {
  claim if seen_revision != old @offers_revision { fails }

  if seen_revision != @offers_revision { fail changed_since_looking() }
  standing = @standing()
  if standing.is_empty() {
    fail calls.invalid("No offer can stand yet, so there's nothing to adopt.")
  }

  @last_adoption += 1
  settling.mark(edit @adopted, standing, @last_adoption)
  @offers_revision += 1
  standing
}

// The duties whose offers survive, and haven't been adopted yet.
fn Term.standing(self) -> List<DutyId> {
  set_aside = settling.settle(@needs())
  @offers.keys().filter(duty => not set_aside.has(duty) and not @adopted.has(duty))
}

fn changed_since_looking() -> calls.CallError {
  calls.invalid("An offer has changed since you looked, so nothing was done. Please look again.")
    .with_code("changed_elsewhere")
}
