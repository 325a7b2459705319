// Why a line that's written from the board passes `tells_the_change`, which reads only the saved
// term. `was` and `now` are the term before and after the change. None of this is ever run.
part of history_rules

pub proof fn tells_of_offer(board: Board, duty: DutyId, was: Term, now: Term, db: State) {
  require boards.is_true_of(board, db, now) and edits_one_offer(was, now, duty)
  require now.offers.has(duty) and now.offers.get(duty) != was.offers.get(duty)
  require if was.offers.has(duty) {
    now.offers.get(duty)?.lecturer_id == was.offers.get(duty)?.lecturer_id
      and identical(now.standbys, was.standbys)
  } else {
    now.offers.get(duty) is some(offer) and ends_one_standby(was, now, (duty, offer.lecturer_id))
  }

  claim every listed: Mention {
    if quotes(listed, board, duty) {
      if was.offers.has(duty) {
        tells_the_change(:changed(listed), was, now, db)
      } else {
        tells_the_change(:offered(listed), was, now, db)
      }
    }
  }

  mentions_are_true(board, now, db)
}

pub proof fn tells_of_removal(board: Board, duty: DutyId, was: Term, now: Term, db: State) {
  require boards.is_true_of(board, db, was) and edits_one_offer(was, now, duty)
  require was.offers.has(duty) and not was.adopted.has(duty) and not now.offers.has(duty)
  require identical(now.standbys, was.standbys)

  claim every listed: Mention {
    if quotes(listed, board, duty) {
      tells_the_change(:withdrew(listed), was, now, db)
        and every reason: Text { tells_the_change(:declined(listed, reason), was, now, db) }
    }
  }

  mentions_are_true(board, was, db)
}

pub proof fn tells_of_adoption(
  board: Board,
  held_back: Set<DutyId>,
  event: Event,
  was: Term,
  now: Term,
  db: State,
) {
  require boards.is_true_of(board, db, was) and has_adopted_ticked(was, now, held_back)
  require quotes_adoption(event, board, held_back, now.last_adoption)
  require term_rules.changes_offers_or_standbys(was, now)

  claim tells_the_change(event, was, now, db)

  line = event.as_adoption() else return
  groups_are_true(board, held_back, line, was, now, db)
  prove every id: DutyId {
    fate_of(id, was, now) is :untouched | :adopted | :passed_over
  }

  prove every id, _ in now.duties { tells_of(event, id, was, now, db) }
}

proof fn groups_are_true(
  board: Board,
  held_back: Set<DutyId>,
  line: Adoption,
  was: Term,
  now: Term,
  db: State,
) {
  require boards.is_true_of(board, db, was) and has_adopted_ticked(was, now, held_back)
  require quotes_groups(line, board, held_back)
  require max(line.taken.size, max(line.blocked.size, line.held_back.size)) <= Size.max_items()

  claim every listed in line.taken { is_true(listed, :adopted, was, now, db) }
  claim every id, _ in was.duties {
    if fate_of(id, was, now) == :adopted {
      any listed in line.taken { describes(listed, was, id, db) }
    }
  }

  claim tells_of_the_rest(line, was, now, db)

  prove every entry in board.entries {
    fate_of(entry.id, was, now) == match entry.status {
      :standing if not held_back.has(entry.id) => Fate.adopted
      :standing | :blocked => :passed_over
      else => :untouched
    }
  }

  spec adopted = was.duties.keys().filter(id => fate_of(id, was, now) == :adopted)
  spec rest = was.duties.keys().filter(id => fate_of(id, was, now) == :passed_over)
  prove every id: DutyId {
    adopted.has(id) == (was.duties.has(id) and fate_of(id, was, now) == :adopted)
  }

  prove every id: DutyId {
    rest.has(id) == (was.duties.has(id) and fate_of(id, was, now) == :passed_over)
  }

  spec standing = rest.filter(id => was.can_stand(id))
  spec set_aside = rest.filter(id => not was.can_stand(id))
  prove every id: DutyId { standing.has(id) == (rest.has(id) and was.can_stand(id)) }
  prove every id: DutyId {
    set_aside.has(id) == (rest.has(id) and not was.can_stand(id))
  }

  prove every entry in board.entries { set_aside.has(entry.id) == (entry.status == :blocked) }

  list_is_true(line.taken, board, prospects.ticked(board, held_back), adopted, was, db)
  list_is_true(line.held_back, board, prospects.unticked(board, held_back), standing, was, db)
  list_is_true(line.blocked, board, board.with_status(:blocked), set_aside, was, db)
}

proof fn list_is_true(
  mentions: [Mention],
  board: Board,
  entries: [Entry],
  ids: [DutyId],
  saved: Term,
  db: State,
) {
  require boards.is_true_of(board, db, saved) and quotes_all(mentions, board, entries)
  require every entry in entries {
    (any shown in board.entries { identical(shown, entry) })
      and saved.offers.has(entry.id)
      and ids.has(entry.id)
  }

  require every id in ids {
    any entry in entries { entry.id == id }
  }

  claim lists_just(mentions, ids, saved, db)

  mentions_are_true(board, saved, db)
}

pub proof fn tells_of_release(
  board: Board,
  duty: DutyId,
  others: [DutyId],
  event: Event,
  was: Term,
  now: Term,
  db: State,
) {
  require boards.is_true_of(board, db, was)
  require event is :released(released, _, reopened)
    and quotes(released, board, duty)
    and quotes_each(reopened, board, others)
  require identical(now.duties, was.duties) and now.last_adoption == was.last_adoption
  require was.adopted.has(duty) and not now.offers.has(duty)
  require every id: DutyId { id == duty or now.offers.get(id) == was.offers.get(id) }
  require identical(now.standbys, was.standbys)
  require every id, number in now.adopted { was.adopted.get(id) == number }
  require every id: DutyId {
    others.has(id) == (id != duty and was.adopted.has(id) and not now.adopted.has(id))
  }

  claim if term_rules.meets_every_condition(was) { tells_the_change(event, was, now, db) }

  if not term_rules.meets_every_condition(was) { return }
  :released(offer, _, listed) = event else return
  mentions_are_true(board, was, db)
  prove every id, _ in was.adopted { was.offers.has(id) }
  prove every id: DutyId {
    fate_of(id, was, now)
      == if id == duty { Fate.released } else if others.has(id) { :reopened } else { :untouched }
  }

  prove describes(offer, was, duty, db)
  prove every i in 0..others.size { describes(listed[i], was, others[i], db) }
  prove is_true(offer, :released, was, now, db)
  prove every i in 0..others.size { is_true(listed[i], :reopened, was, now, db) }
  prove every id in others {
    any other in listed { describes(other, was, id, db) }
  }

  prove every id, _ in now.duties { tells_of(event, id, was, now, db) }
}

pub proof fn tells_of_bringing_in(
  board: Board,
  id: StandbyId,
  others: [DutyId],
  event: Event,
  was: Term,
  now: Term,
  db: State,
) {
  require boards.is_true_of(board, db, was) and has_brought_in(was, now, id, others)
  require match event {
    :brought_in(incoming, outgoing, _) => not was.adopted.has(id.0)
      and describes_standby(incoming, was, id, db)
      and if outgoing is some(listed) {
        was.offers.has(id.0) and quotes(listed, board, id.0)
      } else {
        not was.offers.has(id.0)
      }
    :handed_over(incoming, outgoing, _, number, renumbered) => was.adopted.has(id.0)
      and describes_standby(incoming, was, id, db)
      and quotes(outgoing, board, id.0)
      and number == now.last_adoption
      and quotes_each(renumbered, board, others)
    else => false
  }

  claim if term_rules.is_valid(was) { tells_the_change(event, was, now, db) }

  if not term_rules.is_valid(was) { return }
  mentions_are_true(board, was, db)
  prove now.standbys != was.standbys and now.offers != was.offers
  prove tells_of_standbys(event, was, now, db)
  prove every duty, number in was.adopted { was.offers.has(duty) and number <= was.last_adoption }
  if event is :handed_over(incoming, outgoing, _, _, listed) {
    prove fate_of(id.0, was, now) == :handed_over
    prove every duty in others { fate_of(duty, was, now) == :renumbered }
    prove every duty: DutyId {
      duty == id.0 or others.has(duty) or fate_of(duty, was, now) is :untouched | :passed_over
    }

    prove describes(incoming, now, id.0, db) and describes(outgoing, was, id.0, db)
    prove every i in 0..others.size { describes(listed[i], was, others[i], db) }
    prove is_true(outgoing, :handed_over, was, now, db)
    prove every i in 0..others.size { is_true(listed[i], :renumbered, was, now, db) }
    prove every duty in others {
      any other in listed { describes(other, was, duty, db) }
    }
  } else {
    prove every duty: DutyId { duty == id.0 or fate_of(duty, was, now) == :untouched }
    prove tells_of(event, id.0, was, now, db)
  }

  prove every duty, _ in now.duties { tells_of(event, duty, was, now, db) }
}

// What's copied from a true board is true of a standby too.
pub proof fn standby_mention_is_true(
  listed: Mention,
  board: Board,
  duty: DutyId,
  standby: Offer,
  saved: Term,
  db: State,
) {
  require boards.is_true_of(board, db, saved)
  require quotes_standby(listed, board, duty, boards.shown_offer(db, standby))

  claim has_words_of(listed, saved, duty, standby, db)
}

// What's copied from a true board is true of the term.
proof fn mentions_are_true(board: Board, saved: Term, db: State) {
  require boards.is_true_of(board, db, saved)

  claim every listed: Mention {
    every entry in board.entries {
      if is_mention_of(listed, board, entry) and saved.offers.has(entry.id) {
        describes(listed, saved, entry.id, db)
      }
    }
  }
}

spec fn edits_one_offer(was: Term, now: Term, duty: DutyId) -> Bool {
  identical(now, Term {
    ..was,
    offers: now.offers,
    standbys: now.standbys,
    offers_revision: now.offers_revision,
  })
    and every id: DutyId {
      id == duty or identical(now.offers.get(id), was.offers.get(id))
    }
}
