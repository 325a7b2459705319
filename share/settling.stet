// Finds which offers can all stand together. Each round sets aside the offers that name a duty that
// nobody is left to cover, and what survives every round stands. Starting from all the offers, and
// not from none, is what lets a circle of them hold each other up.

pub type DutyId = Int

// For each duty that has an offer, the duties that its offer names as conditions.
pub type Needs = Map<DutyId, List<DutyId>>

// For each offer that can't stand, the round that set it aside. The first is round 1.
pub type Rounds = Map<DutyId, Int>

// Whether the duty has an offer that hasn't been set aside.
pub fn stands(needs: Needs, set_aside: Rounds, duty: DutyId) -> Bool {
  needs.has(duty) and not set_aside.has(duty)
}

pub fn settle(needs: Needs) -> Rounds {
  // An offer that stands has all its conditions met by offers that stand.
  claim every duty, conditions in needs {
    result.has(duty) or every named in conditions { needs.has(named) and not result.has(named) }
  }

  // One that's set aside names a duty that has no offer, or whose offer went in an earlier round.
  claim every duty, round in result { round >= 1 and has_blocker(needs, result, duty, round) }

  // No offer is set aside if there's any group that it could stand in, such as a circle.
  claim spares_every_group(needs, result)

  var set_aside = Rounds(), round = 1
  loop {
    invariant round >= 1 and spares_every_group(needs, set_aside)
    invariant every duty, at in set_aside {
      1 <= at < round and has_blocker(needs, set_aside, duty, at)
    }

    unmet = unmet_offers(needs, set_aside)
    if unmet.is_empty() { return set_aside }
    mark(edit set_aside, unmet, round)
    round += 1
  }
}

// Gives each of the duties this number, and leaves the others alone.
pub fn mark(edit numbers: Map<DutyId, Int>, duties: [DutyId], number: Int) {
  claim every duty: DutyId {
    numbers.get(duty) == if duties.has(duty) { some(number) } else { (old numbers).get(duty) }
  }

  for duty in duties { numbers[duty] = number }
}

// The offers that are still in, but name a duty that isn't covered any more.
fn unmet_offers(needs: Needs, set_aside: Rounds) -> List<DutyId> {
  claim every duty: DutyId {
    result.has(duty)
      == (not set_aside.has(duty)
        and needs.get(duty) is some(conditions)
        and any named in conditions { not stands(needs, set_aside, named) })
  }

  var unmet = List<DutyId>()
  for duty, conditions in needs {
    if set_aside.has(duty) { continue }
    if conditions.any(named => not stands(needs, set_aside, named)) { unmet.push(duty) }
  }

  unmet
}

// These duties, and all that their offers' conditions lead to, however far down the chain.
pub fn follow(needs: Needs, starts: [DutyId]) -> Set<DutyId> {
  claim every duty in starts { result.has(duty) }
  claim every duty, conditions in needs {
    if result.has(duty) {
      every named in conditions { result.has(named) }
    }
  }

  // It finds nothing that they don't lead to.
  claim every group: [DutyId] {
    if is_closed(needs, group) and every duty in starts { group.has(duty) } {
      every duty in result { group.has(duty) }
    }
  }

  var reached = Set<DutyId>(), pending: List<DutyId> = starts
  while pending.pop() is some(duty) {
    invariant every start in starts { reached.has(start) or pending.has(start) }
    invariant every taken, conditions in needs {
      if reached.has(taken) {
        every named in conditions { reached.has(named) or pending.has(named) }
      }
    }

    invariant every group: [DutyId] {
      if is_closed(needs, group) and every start in starts { group.has(start) } {
        every found: DutyId {
          if reached.has(found) or pending.has(found) { group.has(found) }
        }
      }
    }

    if reached.add(duty) and needs.get(duty) is some(conditions) { pending.extend(conditions) }
  }

  reached
}

spec fn has_blocker(needs: Needs, set_aside: Rounds, duty: DutyId, round: Int) -> Bool {
  needs.get(duty) is some(conditions) and any named in conditions {
    not needs.has(named) or (set_aside.get(named) is some(earlier) and earlier < round)
  }
}

// Whether each duty in the group has an offer whose conditions are all in the group.
pub spec fn supports_itself(needs: Needs, group: [DutyId]) -> Bool {
  every duty in group {
    needs.get(duty) is some(conditions) and every named in conditions { group.has(named) }
  }
}

// The same, except that the group may have duties with no offer.
pub spec fn is_closed(needs: Needs, group: [DutyId]) -> Bool {
  every duty in group {
    if needs.get(duty) is some(conditions) {
      every named in conditions { group.has(named) }
    }
  }
}

spec fn spares_every_group(needs: Needs, set_aside: Rounds) -> Bool {
  every group: [DutyId] {
    if supports_itself(needs, group) {
      every duty in group { not set_aside.has(duty) }
    }
  }
}
