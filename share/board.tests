import ./settling

// A board with duties 0 to 7, of which these have offers.
pub fn board_with(offers: [(DutyId, List<DutyId>)]) -> Board {
  needs: settling.Needs = Map.of(offers, offer => copy offer)
  set_aside = settling.settle(needs)
  entries = List.filled_by(8, id => Entry {
    id,
    duty: Duty { title: "A duty", hours: 10 },
    status: if not needs.has(id) {
      :vacant
    } else if set_aside.has(id) {
      :blocked
    } else {
      :standing
    },
    offer: needs.get(id).map(conditions => Offer {
      lecturer_id: "ann",
      lecturer: "Ann",
      pledge: Pledge { conditions: Set.of(conditions) },
    }),
    set_aside_in: set_aside.get(id),
  })

  Board { id: "autumn", name: "Autumn", entries }
}

pub type SomeDuty = Int where 0 <= it < 8

// The same for generated offers, less any that name their own duty, which the server refuses.
pub fn any_board(offers: Map<SomeDuty, List<SomeDuty>>) -> Board {
  board_with(offers.map((duty, conditions) => {
    (Int(duty), conditions.filter(named => named != duty).map(named => Int(named)))
  }))
}

pub fn ids(entries: [Entry]) -> List<DutyId> { entries.map(entry => entry.id) }

test "a condition is unmet if its duty has no offer, or one that's blocked" {
  board = board_with([(0, [3, 1, 2]), (1, []), (2, [4])])
  expect ids(board.conditions_of(board.entry(0))) == [1, 2, 3]
  expect ids(board.unmet_conditions_of(board.entry(0))) == [2, 3]
}
