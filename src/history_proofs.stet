// Why a line that's written from the board passes `tells_the_change`, which reads only the saved
// term. `was` and `now` are the term before and after the change. None of this is ever run.
part of history_rules

pub proof fn tells_of_offer(board: Board, duty: DutyId, was: Term, now: Term, db: State) {
  require boards.is_true_of(board, db, now) and edits_one_offer(was, now, duty)
  require now.offers.has(duty) and now.offers.get(duty) != was.offers.get(duty)

  claim every listed: Mention {
    if quotes(listed, board, duty) {
      if was.offers.has(duty) {
        tells_the_change(:changed(listed), was, now, db)
      } else {
        tells_the_change(:offered(listed), was, now, db)
      }
    }
  }

  mentions_are_true(board, now, db)
}

pub proof fn tells_of_removal(board: Board, duty: DutyId, was: Term, now: Term, db: State) {
  require boards.is_true_of(board, db, was) and edits_one_offer(was, now, duty)
  require was.offers.has(duty) and not was.adopted.has(duty) and not now.offers.has(duty)

  claim every listed: Mention {
    if quotes(listed, board, duty) {
      tells_the_change(:withdrew(listed), was, now, db)
        and every reason: Text { tells_the_change(:declined(listed, reason), was, now, db) }
    }
  }

  mentions_are_true(board, was, db)
}

pub proof fn tells_of_adoption(board: Board, event: Event, was: Term, now: Term, db: State) {
  require boards.is_true_of(board, db, was)
  require event is :adopted(number, standing, left)
    and number == now.last_adoption
    and quotes_all(standing, board, :standing)
    and quotes_all(left, board, :blocked)
  require identical(now.duties, was.duties) and identical(now.offers, was.offers)
  require now.last_adoption == was.last_adoption + 1 and term_rules.changes_an_offer(was, now)
  require every id: DutyId {
    now.adopted.has(id) == (was.adopted.has(id) or was.is_ready(id))
  }

  claim tells_the_change(event, was, now, db)

  :adopted(_, taken, blocked) = event else return
  mentions_are_true(board, was, db)
  prove every entry in board.entries {
    fate_of(entry.id, was, now) == match entry.status {
      :standing => Fate.adopted
      :blocked => :passed_over
      else => :untouched
    }
  }

  prove every entry in board.entries {
    was.duties.has(entry.id) and if entry.status != :vacant { was.offers.has(entry.id) }
  }

  prove every listed in taken {
    any entry in board.entries {
      entry.status == :standing and describes(listed, was, entry.id, db)
    }
  }

  prove every listed in blocked {
    any entry in board.entries {
      entry.status == :blocked and describes(listed, was, entry.id, db)
    }
  }

  prove every listed in taken { is_true(listed, :adopted, was, now, db) }
  prove every listed in blocked { is_true(listed, :passed_over, was, now, db) }
  prove every entry in board.entries {
    if entry.status == :standing {
      any listed in taken { describes(listed, was, entry.id, db) }
    }
  }

  prove every entry in board.entries {
    if entry.status == :blocked {
      any listed in blocked { describes(listed, was, entry.id, db) }
    }
  }

  prove every entry in board.entries { tells_of(event, entry.id, was, now, db) }
  prove every id, _ in now.duties { tells_of(event, id, was, now, db) }
}

pub proof fn tells_of_release(
  board: Board,
  duty: DutyId,
  others: [DutyId],
  event: Event,
  was: Term,
  now: Term,
  db: State,
) {
  require boards.is_true_of(board, db, was)
  require event is :released(released, _, reopened)
    and quotes(released, board, duty)
    and quotes_each(reopened, board, others)
  require identical(now.duties, was.duties) and now.last_adoption == was.last_adoption
  require was.adopted.has(duty) and not now.offers.has(duty)
  require every id: DutyId { id == duty or now.offers.get(id) == was.offers.get(id) }
  require every id, _ in now.adopted { was.adopted.has(id) }
  require every id: DutyId {
    others.has(id) == (id != duty and was.adopted.has(id) and not now.adopted.has(id))
  }

  claim if term_rules.meets_every_condition(was) { tells_the_change(event, was, now, db) }

  if not term_rules.meets_every_condition(was) { return }
  :released(offer, _, listed) = event else return
  mentions_are_true(board, was, db)
  prove every id, _ in was.adopted { was.offers.has(id) }
  prove every id: DutyId {
    fate_of(id, was, now)
      == if id == duty { Fate.released } else if others.has(id) { :reopened } else { :untouched }
  }

  prove describes(offer, was, duty, db)
  prove every i in 0..others.size { describes(listed[i], was, others[i], db) }
  prove is_true(offer, :released, was, now, db)
  prove every i in 0..others.size { is_true(listed[i], :reopened, was, now, db) }
  prove every id in others {
    any other in listed { describes(other, was, id, db) }
  }

  prove every id, _ in now.duties { tells_of(event, id, was, now, db) }
}

// What's copied from a true board is true of the term.
proof fn mentions_are_true(board: Board, saved: Term, db: State) {
  require boards.is_true_of(board, db, saved)

  claim every listed: Mention {
    every entry in board.entries {
      if is_mention_of(listed, board, entry) and saved.offers.has(entry.id) {
        describes(listed, saved, entry.id, db)
      }
    }
  }
}

spec fn edits_one_offer(was: Term, now: Term, duty: DutyId) -> Bool {
  identical(now, Term { ..was, offers: now.offers, offers_revision: now.offers_revision })
    and every id: DutyId {
      id == duty or identical(now.offers.get(id), was.offers.get(id))
    }
}
