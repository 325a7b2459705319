// Plays generated steps against a Term, and compares it with a slow model after each.

type Small = Int where 1 <= it <= 5
type Step = offer(Small, List<Small>) | withdraw(Small) | adopt | release(Small)

// The model doesn't set offers aside. It follows the conditions from one duty, and asks whether
// everything that it reaches is among `allowed`.
fn leads_only_to(current: Term, start: DutyId, allowed: [DutyId]) -> Bool {
  var reached: List<DutyId> = [start], next = 0
  while next < reached.size {
    duty = reached[next]
    if not allowed.has(duty) { return false }
    for named in current.offers[duty].pledge.conditions {
      if not reached.has(named) { reached.push(named) }
    }

    next += 1
  }

  true
}

fn supported_within(current: Term, allowed: [DutyId]) -> List<DutyId> {
  allowed.filter(duty => leads_only_to(current, duty, allowed)).sorted()
}

test "what's adopted is what the model says, and what was shown as standing" (steps: List<Step>) {
  var current = Term { name: "Autumn" }, expected = List<DutyId>()
  for id in 1..=5 { current.duties[id] = Duty { title: "A duty", hours: 10 } }
  for step in steps {
    match step {
      :offer(duty, named) => {
        pledge = Pledge { conditions: Set.of(named.filter(id => id != duty).map(id => Int(id))) }
        was_free = not current.offers.has(duty)
        expect was_free != (current.make_offer(duty, Offer { lecturer_id: "ann", pledge }) fails _)
      }
      :withdraw(duty) => expect expected.has(duty) == (current.remove_offer(duty) fails _)
      :adopt => {
        set_aside = settling.settle(current.needs())
        shown = current.duties.keys().filter(id => current.status_of(id, set_aside) is :standing)
        expected = supported_within(current, current.offers.keys())
        taken = current.adopt(current.offers_revision) catch _ { List<DutyId>() }
        expect taken.sorted() == shown
      }
      :release(duty) => {
        expect expected.has(duty) != (current.release(duty, current.offers_revision) fails _)
        expected = supported_within(current, expected.filter(id => id != duty))
      }
    }

    expect current.adopted.keys().sorted() == expected
  }
}
