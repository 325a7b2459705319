// What would happen if an offer were made, changed or withdrawn. The page works this out as a
// person chooses, with the same `settle` that the server adopts by.
import ./absence { Absences, Marks, bar_to_handover, unmarked_standbys }
import ./board { Board, Entry, Offer }
import ./settling
import ./settling { DutyId, Needs }
import ./wording

// How an offer would fare, and what it would do to the others.
pub data Forecast {
  names_removed_duty: Bool,
  missing: List<Entry>,
  unadopted: List<Entry>,  // Of its own conditions.
  relied_on: List<Entry>,
  gained: List<Entry>,
  lost: List<Entry>,
}

pub fn Forecast.stands(self) -> Bool { @missing.is_empty() and not @names_removed_duty }

// For a standby whose duty is adopted, a sentence for each thing that would stop the handover.
pub fn Forecast.against_handover(self, marks: Marks) -> List<Text> {
  leavers = @relied_on.filter(entry => marks.get(entry.id) == :disabled)
  bars = leavers.map(entry => bar_to_handover(entry.lecturer(), entry.duty.title))
  if @unadopted.is_empty() { return bars }
  [wording.not_adopted(@unadopted.map(entry => Text(entry.duty.title)))] + bars
}

pub fn if_offered(board: Board, duty: DutyId, conditions: [DutyId]) -> Forecast {
  var needs = needs_of(board)
  needs[duty] = conditions
  set_aside = settling.settle(needs)
  others = board.entries.filter(entry => entry.id != duty and entry.offer is not none)
  reached = reach(needs, duty)
  Forecast {
    names_removed_duty: conditions.any(named => board.find(named) is none),
    missing: vacancies_among(board, needs, reached),
    unadopted: board.entries.filter(entry => entry.status != :adopted and conditions.has(entry.id)),
    relied_on: others.filter(entry => reached.has(entry.id)),
    gained: others.filter(entry => not entry.is_covered() and not set_aside.has(entry.id)),
    lost: others.filter(entry => entry.is_covered() and set_aside.has(entry.id)),
  }
}

// The offers that stand or are adopted now, and wouldn't without this duty's.
pub fn relying_on(board: Board, duty: DutyId) -> List<Entry> {
  var needs = needs_of(board)
  needs.swap_remove(duty)
  set_aside = settling.settle(needs)
  board.entries.filter(entry => entry.is_covered() and set_aside.has(entry.id))
}

// The duties that all need an offer before this one's can stand, however far down the chain.
pub fn missing_for(board: Board, duty: DutyId) -> List<Entry> {
  needs = needs_of(board)
  vacancies_among(board, needs, reach(needs, duty))
}

// The vacant duties that this offer's blocked conditions lead to.
pub fn behind_blocked_conditions(board: Board, entry: Entry) -> List<Entry> {
  blocked = board.conditions_of(entry).filter(named => named.status is :blocked)
  needs = needs_of(board)
  vacancies_among(board, needs, settling.follow(needs, blocked.map(named => named.id)))
}

// The marked offers that would stop an adoption: those that are ticked, or that a ticked one relies
// on.
pub fn obstacles(board: Board, marks: Marks, held_back: Set<DutyId>) -> List<Entry> {
  reached = settling.follow(needs_of(board), ticked(board, held_back).map(entry => entry.id))
  board.entries.filter(entry => reached.has(entry.id) and marks.has(entry.id))
}

// The offers that an adoption would take. `held_back` has the duties that the head has unticked.
pub fn ticked(board: Board, held_back: Set<DutyId>) -> List<Entry> {
  board.entries.filter(entry => entry.status is :standing and not held_back.has(entry.id))
}

// The offers that it would hold back.
pub fn unticked(board: Board, held_back: Set<DutyId>) -> List<Entry> {
  board.entries.filter(entry => entry.status is :standing and held_back.has(entry.id))
}

// The `stranded` offers are ticked, but rely on the unticked ones that are `needed`.
pub data Shortfall { stranded: List<Entry>, needed: List<Entry> }

pub fn shortfall(board: Board, held_back: Set<DutyId>) -> Shortfall? {
  var needs = needs_of(board)
  (taken, left) = (ticked(board, held_back), unticked(board, held_back))
  reached = settling.follow(needs, taken.map(entry => entry.id))
  needed = left.filter(entry => reached.has(entry.id))
  if needed.is_empty() { return none }

  for entry in needed { needs.swap_remove(entry.id) }
  set_aside = settling.settle(needs)
  Shortfall { stranded: taken.filter(entry => set_aside.has(entry.id)), needed }
}

// Either change of ticks would be enough.
pub fn Shortfall.advice(self) -> Text {
  (stranded, needed) = (wording.titles(@stranded), wording.titles(@needed))
  "{stranded} can't be adopted without {needed}. Tick {needed}, or untick {stranded}."
}

// A duty with no offer. It holds up `waiting` offers, and is all that `unblocks` of them lack.
pub data Opening { entry: Entry, waiting: Int, unblocks: Int }

// The duties where an offer would help, with the most helpful first.
pub fn openings(board: Board) -> List<Opening> {
  needs = needs_of(board)
  gaps =
    board.with_status(:blocked).map(entry => reach(needs, entry.id).filter(id => not needs.has(id)))
  var found = board.with_status(:vacant).map(entry => Opening {
    entry,
    waiting: gaps.count(missing => missing.has(entry.id)),
    unblocks: gaps.count(missing => missing.has(entry.id) and missing.size == 1),
  })

  found.retain(opening => opening.waiting > 0)
  found.sort_by(opening => (-opening.unblocks, -opening.waiting))
  found
}

// A duty that's blocked or has no offer, with its unmarked standbys that would stand, oldest first.
// Whichever was brought in, it would unblock the same offers.
pub data Remedy { entry: Entry, standbys: List<Offer>, gained: List<Entry> }

// Those that would unblock the most come first, and then they go by title.
pub fn remedies(board: Board, absences: Absences) -> List<Remedy> {
  covered = Set.of(board.entries.filter(entry => entry.is_covered()).map(entry => entry.id))
  var found = List<Remedy>()
  for entry in board.entries {
    var standbys = unmarked_standbys(board, absences, entry)
    if entry.is_covered() or standbys.is_empty() { continue }
    Forecast { gained, .. } = if_offered(board, entry.id, [])
    unblocked = Set.of(gained.map(other => other.id))
    standbys.retain(it => it.pledge.conditions.all(id => covered.has(id) or unblocked.has(id)))
    if not standbys.is_empty() { found.push(Remedy { entry, standbys, gained }) }
  }

  found.sort_by(remedy => -remedy.gained.size)
  found
}

pub fn needs_of(board: Board) -> Needs {
  var needs = Needs()
  for entry in board.entries {
    if entry.offer is some(offer) { needs[entry.id] = offer.pledge.conditions.keys() }
  }

  needs
}

fn vacancies_among(board: Board, needs: Needs, reached: Set<DutyId>) -> List<Entry> {
  board.entries.filter(entry => reached.has(entry.id) and not needs.has(entry.id))
}

// The duties that this one's conditions lead to. It's among them only if it's in a circle.
pub fn reach(needs: Needs, start: DutyId) -> Set<DutyId> {
  settling.follow(needs, needs.get(start) else [])
}
