import ./duty { Pledge }
import ./board { SomeDuty, any_board, board_with, ids }

test "a forecast sees that an offer would close a circle, or leave it short" {
  board = board_with([(0, [1]), (1, [2]), (3, [2, 7])])
  closing = if_offered(board, 2, [0])
  expect closing.missing.is_empty() and ids(closing.gained) == [0, 1]
  short = if_offered(board, 2, [3])
  expect ids(short.missing) == [7] and short.gained.is_empty()
}

test "a new condition, or a withdrawal, takes down what rests on the offer" {
  board = board_with([(0, [1]), (1, [2]), (2, []), (3, []), (4, [2, 7])])
  expect ids(if_offered(board, 2, [6]).lost) == [0, 1]
  expect ids(relying_on(board, 2)) == [0, 1] and relying_on(board, 0).is_empty()
}

test "openings are ranked by what one offer would unblock" {
  board = board_with([(0, [5, 6]), (1, [0]), (2, [5, 6]), (3, [7]), (4, [3, 6])])
  expect openings(board).map(found => (found.entry.id, found.waiting, found.unblocks))
    == [(7, 2, 1), (6, 4, 0), (5, 3, 0)]
}

// Following chains and setting offers aside are separate code, so each checks the other.
test "the chains agree with the rounds" (offers: Map<SomeDuty, List<SomeDuty>>) {
  board = any_board(offers)
  for entry in board.entries {
    expect missing_for(board, entry.id).is_empty() == (entry.status != :blocked)
  }

  for opening in openings(board) {
    expect if_offered(board, opening.entry.id, []).gained.size == opening.unblocks
  }
}

// The board has no duty 8 or 9, so those stand for duties that have been removed.
type PickedDuty = Int where 0 <= it < 10

test "a forecast says what the board would show afterward" (
  offers: Map<SomeDuty, List<SomeDuty>>,
  duty: SomeDuty,
  picked: List<PickedDuty>,
) {
  board = any_board(offers)
  conditions = picked.map(named => Int(named)).filter(named => named != duty)
  var needs = needs_of(board)
  needs[duty] = conditions
  later = board_with(needs.map((id, named) => (id, copy named)))

  forecast = if_offered(board, duty, conditions)
  expect forecast.stands() == later.entry(duty).is_covered()
  for entry in board.entries {
    (was, is_now) = (entry.is_covered(), later.entry(entry.id).is_covered())
    expect ids(forecast.gained).has(entry.id) == (entry.id != duty and is_now and not was)
    expect ids(forecast.lost).has(entry.id) == (entry.id != duty and was and not is_now)
  }
}

test "the remedies are the standbys whose own forecasts say that they would stand" (
  offers: Map<SomeDuty, List<SomeDuty>>,
  standbys: List<(SomeDuty, List<SomeDuty>)>,
) {
  var board = any_board(offers), expected = List<(Int, DutyId, Int, List<DutyId>)>()
  for age, (duty, picked) in standbys {
    conditions = picked.map(named => Int(named)).filter(named => named != duty)
    pledge = Pledge { conditions: Set.of(conditions) }
    board.entries[duty].standbys.push(Offer { lecturer_id: "{age}", lecturer: "Bo", pledge })
    forecast = if_offered(board, duty, conditions)
    if forecast.stands() and not board.entry(duty).is_covered() {
      expected.push((-forecast.gained.size, duty, age, ids(forecast.gained)))
    }
  }

  listed = remedies(board, Absences()).flat_map(remedy => {
    remedy.standbys.map(it => (remedy.entry.id, copy it.lecturer_id, ids(remedy.gained)))
  })

  expect listed == expected.sorted().map(it => (it.1, Text("{it.2}"), copy it.3))
}
