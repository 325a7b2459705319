fn needs_of(offers: [(DutyId, List<DutyId>)]) -> Needs { Map.of(offers, offer => copy offer) }

test "offers with no conditions stand, and so do those that rest on them" {
  expect settle(Needs()).is_empty()
  expect settle(needs_of([(1, [2, 3]), (2, [3]), (3, [])])).is_empty()
}

test "a circle stands, until one of its offers names a duty that nobody takes" {
  expect settle(needs_of([(1, [2]), (2, [3]), (3, [1])])).is_empty()
  expect settle(needs_of([(1, [2]), (2, [3]), (3, [1, 9])]))
    == Map.of_pairs([(3, 1), (2, 2), (1, 3)])
}

test "an offer's round doesn't depend on the order that the offers came in" {
  expected = Map.of_pairs([(1, 1), (2, 2)])
  expect settle(needs_of([(1, [9]), (2, [1]), (3, [])])) == expected
  expect settle(needs_of([(3, []), (2, [1]), (1, [9])])) == expected
}

type FewDuties = Int where 0 <= it < 6

// This tries every group of six duties, and keeps each one that supports itself.
test "what stands is everything that could stand in some group" (
  offers: Map<FewDuties, List<FewDuties>>,
) {
  var needs = Needs(), could_stand = Set<DutyId>()
  for duty, conditions in offers { needs[duty] = conditions.map(named => Int(named)) }
  for bits in 0..64 {
    group = [0, 1, 2, 3, 4, 5].filter(duty => ((bits >> duty) & 1) == 1)
    if group.all(duty => needs.has(duty) and needs[duty].all(named => group.has(named))) {
      could_stand.extend(group)
    }
  }

  set_aside = settle(needs)
  for duty in 0..6 {
    expect stands(needs, set_aside, duty) == could_stand.has(duty)
  }
}
