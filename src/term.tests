// Plays generated steps against a Term, and compares it with a slow model after each.
import random
import sim
import ../share/board { Entry }
import ../share/prospects
import ./boards
import ./history
import ./state { State }

// `Small` is a position in the list of the term's duties.
type Small = Int where 0 <= it < 5
type Step<D> = offer(D, List<D>) | change(D, List<D>) | withdraw(D) | adopt | release(D)

// The model doesn't set offers aside. It follows the conditions from one duty, and asks whether
// everything that it reaches is among `allowed`.
fn leads_only_to(current: Term, start: DutyId, allowed: [DutyId]) -> Bool {
  var reached: List<DutyId> = [start], next = 0
  while next < reached.size {
    duty = reached[next]
    if not allowed.has(duty) { return false }
    for named in current.offers[duty].pledge.conditions {
      if not reached.has(named) { reached.push(named) }
    }

    next += 1
  }

  true
}

fn supported_within(current: Term, allowed: [DutyId]) -> List<DutyId> {
  allowed.filter(duty => leads_only_to(current, duty, allowed)).sorted()
}

fn pledge_for(duty: DutyId, named: [DutyId]) -> Pledge {
  Pledge { conditions: Set.of(named.filter(id => id != duty)) }
}

fn ids(entries: [Entry]) -> List<DutyId> { entries.map(entry => entry.id).sorted() }

fn compare_with_model(duties: [DutyId], steps: [Step<DutyId>]) {
  var current = Term { name: "Autumn" }, expected = List<DutyId>()
  for id in duties { current.duties[id] = Duty { title: "Duty {id}", hours: 10 } }
  for step in steps {
    shown = boards.shown(State {}, "autumn", current)
    match step {
      :offer(duty, named) => {
        offer = Offer { lecturer_id: "ann", pledge: pledge_for(duty, named) }
        was_free = not current.offers.has(duty)
        expect was_free != (current.make_offer(duty, offer) fails _)
      }
      :change(duty, named) => {
        was_open = current.offers.has(duty) and not expected.has(duty)
        expect was_open != (current.change_offer(duty, pledge_for(duty, named)) fails _)
      }
      :withdraw(duty) => expect expected.has(duty) == (current.remove_offer(duty) fails _)
      :adopt => {
        expected = supported_within(current, current.offers.keys())
        taken = current.adopt(current.offers_revision) catch _ { List<DutyId>() }
        expect taken.sorted() == ids(shown.with_status(:standing))
        for entry in shown.with_status(:blocked) {
          unmet = current.offers[entry.id].pledge.conditions.filter(id => not expected.has(id))
          expect history.mention(shown, entry.id).unmet.sorted()
            == unmet.map(id => Text("Duty {id}")).sorted()
        }
      }
      :release(duty) => {
        reopened = current.release(duty, current.offers_revision) catch _ {
          expect not expected.has(duty) and current.adopted.keys().sorted() == expected
          continue
        }

        // The head's dialog names just those that are reopened.
        warned_of = prospects.relying_on(shown, duty).filter(entry => entry.status is :adopted)
        expect expected.has(duty) and reopened.sorted() == ids(warned_of)
        expected = supported_within(current, expected.filter(id => id != duty))
      }
    }

    expect current.adopted.keys().sorted() == expected
  }
}

test "what's adopted is what the model says, and what was shown as standing" (
  first: u16,
  steps: List<Step<Small>>,
) {
  duties = List.filled_by(5, i => Int(first) + 1 + i)
  compare_with_model(duties, steps.map(step => match step {
    :offer(at, named) => Step.offer(duties[at], named.map(i => duties[i]))
    :change(at, named) => :change(duties[at], named.map(i => duties[i]))
    :withdraw(at) => :withdraw(duties[at])
    :adopt => :adopt
    :release(at) => :release(duties[at])
  }))
}

// Generated lists are short. This term fills up, so it has long chains and many adoptions.
test "a long term of 40 duties agrees with the model too" (seed: sim.Seed) {
  var rng = random.new(seed), steps = List<Step<DutyId>>()
  for _ in 0..200 {
    var named = List<DutyId>()
    for _ in 0..rng.below(3) { named.push(1 + rng.below(40)) }
    duty = 1 + rng.below(40)
    steps.push(match rng.below(10) {
      0 => :adopt
      1 => :release(duty)
      2 => :withdraw(duty)
      3 => :change(duty, named)
      else => :offer(duty, named)
    })
  }

  compare_with_model(List.filled_by(40, i => i + 1), steps)
}
