// Plays generated steps against a Term, and compares it with a slow model after each.
import random
import sim
import ../share/board { Board, Entry }
import ../share/prospects
import ./boards
import ./history
import ./state { State }

// `Small` is a position in the list of the term's duties.
type Small = Int where 0 <= it < 5
type Someone = ann | bo | cy

type Step<D> =
  | offer(D, List<D>)
  | change(D, List<D>)
  | withdraw(D)
  | adopt(held_back: List<D>)
  | release(D)
  | stand_by(D, Someone, List<D>)
  | bring_in(D, Someone)

// The model doesn't set offers aside. It follows the conditions from one duty, and asks whether
// everything that it reaches is among `allowed`.
fn leads_only_to(current: Term, start: DutyId, allowed: [DutyId]) -> Bool {
  var reached: List<DutyId> = [start], next = 0
  while next < reached.size {
    duty = reached[next]
    if not allowed.has(duty) { return false }
    for named in current.offers[duty].pledge.conditions {
      if not reached.has(named) { reached.push(named) }
    }

    next += 1
  }

  true
}

fn supported_within(current: Term, allowed: [DutyId]) -> List<DutyId> {
  allowed.filter(duty => leads_only_to(current, duty, allowed)).sorted()
}

fn pledge_for(duty: DutyId, named: [DutyId]) -> Pledge {
  Pledge { conditions: Set.of(named.filter(id => id != duty)) }
}

fn ids(entries: [Entry]) -> List<DutyId> { entries.map(entry => entry.id).sorted() }

fn compare_with_model(duties: [DutyId], steps: [Step<DutyId>]) {
  var current = Term { name: "Autumn" }, expected = List<DutyId>()
  var standbys = List<(DutyId, Someone)>()
  for id in duties { current.duties[id] = Duty { title: "Duty {id}", hours: 10 } }
  for step in steps {
    shown = boards.shown(State {}, "autumn", current)
    match step {
      :offer(duty, named) => {
        offer = Offer { lecturer_id: "ann", pledge: pledge_for(duty, named) }
        was_free = not current.offers.has(duty)
        expect was_free != (current.make_offer(duty, offer) fails _)
        if was_free { standbys.retain(it => it != (duty, Someone.ann)) }
      }
      :change(duty, named) => {
        was_open = current.offers.has(duty) and not expected.has(duty)
        expect was_open != (current.change_offer(duty, pledge_for(duty, named)) fails _)
      }
      :withdraw(duty) => expect expected.has(duty) == (current.remove_offer(duty) fails _)
      :adopt(held_back) => {
        covered = supported_within(current, current.offers.keys())
        expect covered.filter(id => not expected.has(id)) == ids(shown.with_status(:standing))
        expected = adopted_after(edit current, shown, covered, Set.of(held_back))
        for entry in shown.with_status(:blocked) {
          unmet = current.offers[entry.id].pledge.conditions.filter(id => not covered.has(id))
          expect history.mention(shown, entry.id).unmet.sorted()
            == unmet.map(id => Text("Duty {id}")).sorted()
        }
      }
      :release(duty) => {
        reopened = current.release(duty, current.offers_revision) catch _ {
          expect not expected.has(duty) and current.adopted.keys().sorted() == expected
          continue
        }

        // The head's dialog names just those that are reopened.
        warned_of = prospects.relying_on(shown, duty).filter(entry => entry.status is :adopted)
        expect expected.has(duty) and reopened.sorted() == ids(warned_of)
        expected = supported_within(current, expected.filter(id => id != duty))
      }
      :stand_by(duty, who, named) => {
        is_allowed = (current.offers.get(duty)?.lecturer_id else who.name) != who.name
          and not standbys.has((duty, who))
        standby = Offer { lecturer_id: who.name, pledge: pledge_for(duty, named) }
        expect is_allowed != (current.make_standby(duty, standby) fails _)
        if is_allowed { standbys.push((duty, who)) }
      }
      :bring_in(duty, who) => if standbys.has((duty, who)) {
        if brings_in(edit current, duty, who) { standbys.retain(it => it != (duty, who)) }
      } else {
        expect current.bring_in(duty, who.name, current.offers_revision) fails _
      }
    }

    expect current.adopted.keys().sorted() == expected
    expect current.standbys.keys() == standbys.map(((duty, who)) => (duty, Text(who.name)))
  }
}

// Adopts, unless the mutation would refuse these ticks. Returns what should then be adopted.
fn adopted_after(
  edit current: Term,
  shown: Board,
  covered: [DutyId],
  held_back: Set<DutyId>,
) -> List<DutyId> {
  (open, kept) = (covered.filter(id => not current.adopted.has(id)), current.adopted.keys())
  (ticked, unticked) =
    (open.filter(id => not held_back.has(id)), open.filter(id => held_back.has(id)))
  taken = current.ticked(current.offers_revision, held_back) catch _ { List<DutyId>() }
  expect taken.sorted() == ticked and ids(prospects.ticked(shown, held_back)) == ticked
  expect ids(prospects.unticked(shown, held_back)) == unticked

  stranded = ticked.filter(id => not leads_only_to(current, id, kept + ticked))
  if prospects.shortfall(shown, held_back) is some(found) {
    needed = unticked.filter(held => {
      ticked.any(id => not leads_only_to(current, id, covered.filter(other => other != held)))
    })

    expect not stranded.is_empty()
      and ids(found.stranded) == stranded
      and ids(found.needed) == needed
    return kept.sorted()
  }

  expect stranded.is_empty()
  if not taken.is_empty() { current.adopt(taken) }
  (kept + ticked).sorted()
}

// Returns false, and does nothing, if the mutation would refuse this handover for its conditions.
fn brings_in(edit current: Term, duty: DutyId, who: Someone) -> Bool {
  (was, pledge) = (copy current, copy current.standbys[(duty, who.name)])
  is_handover = was.adopted.has(duty)
  if is_handover and not pledge.conditions.all(named => was.adopted.has(named)) { return false }
  renumbered = current.bring_in(duty, who.name, current.offers_revision)
  expect current.offers[duty] == Offer { lecturer_id: who.name, pledge }
  expect meets_every_condition(current) and term_rules.hands_over_cleanly(was, current)

  others = was.offers.keys().filter(id => id != duty)
  expect others.all(id => current.offers[id] == was.offers[id])
  for id, number in was.adopted {
    relies = not leads_only_to(was, id, others)
    expect current.adopted[id] == if relies { was.last_adoption + 1 } else { number }
    expect renumbered.has(id) == (relies and id != duty)
  }

  // The head's dialog names just those.
  told_of = prospects.relying_on(boards.shown(State {}, "autumn", was), duty)
  expect renumbered.sorted() == ids(told_of.filter(entry => entry.status is :adopted))
  true
}

test "what's adopted is what the model says, and what was shown as standing" (
  first: u16,
  steps: List<Step<Small>>,
) {
  duties = List.filled_by(5, i => Int(first) + 1 + i)
  compare_with_model(duties, steps.map(step => match step {
    :offer(at, named) => Step.offer(duties[at], named.map(i => duties[i]))
    :change(at, named) => :change(duties[at], named.map(i => duties[i]))
    :withdraw(at) => :withdraw(duties[at])
    :adopt(held_back) => :adopt(held_back.map(i => duties[i]))
    :release(at) => :release(duties[at])
    :stand_by(at, who, named) => :stand_by(duties[at], who, named.map(i => duties[i]))
    :bring_in(at, who) => :bring_in(duties[at], who)
  }))
}

// Generated lists are short. This term fills up, so it has long chains and many adoptions.
test "a long term of 40 duties agrees with the model too" (seed: sim.Seed) {
  set_time_limit(2m)
  var rng = random.new(seed), steps = List<Step<DutyId>>()
  for _ in 0..360 {
    var named = List<DutyId>()
    for _ in 0..rng.below(3) { named.push(1 + rng.below(40)) }
    duty = 1 + rng.below(40)
    steps.push(match rng.below(18) {
      0 => :adopt(named.flat_map(id => [id, id + 1, id + 2, id + 3]))
      1 => :release(duty)
      2 => :withdraw(duty)
      3 => :change(duty, named)
      4..=7 => :stand_by(duty, Someone.all[rng.below(3)], named)
      8..=11 => :bring_in(duty, Someone.all[rng.below(3)])
      else => :offer(duty, named)
    })
  }

  compare_with_model(List.filled_by(40, i => i + 1), steps)
}
