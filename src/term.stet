// A term is everything that's settled together. It's saved as one row, so that each change sees
// all of its duties at once.
part term_adoption
part term_offers
part term_standbys

import calls
import ../share/board { Status }
import ../share/duty { Duty, Pledge, TermName }
import ../share/settling
import ../share/settling { DutyId, Needs, Rounds }
import ./likeness
import ./term_rules
import ./term_rules { meets_every_condition }

pub data Offer { lecturer_id: Text, pledge: Pledge }

// The duty and the lecturer's id, so nobody can stand by twice for one duty.
pub type StandbyId = (DutyId, Text)

pub data Term {
  name: TermName,
  is_closed: Bool = false,
  duties: Map<DutyId, Duty> = Map(),
  last_duty_id: DutyId = 0,  // An id is never used twice, so a late call can't reach another duty.
  offers: Map<DutyId, Offer> = Map(),  // By the duty that each takes, so no duty can have two.
  adopted: Map<DutyId, Int> = Map(),  // Which adoption took in each duty's offer, from 1.
  last_adoption: Int = 0,
  standbys: Map<StandbyId, Pledge> = Map(),  // Oldest first.

  // These only go up, so that even a change that has been undone is noticed.
  offers_revision: Int = 0,  // This counts changes to standbys too.
  duties_revision: Int = 0,
}

pub fn Term.duty(self, id: DutyId) -> Duty {
  @duties.get(id) else fail calls.not_found("That duty has been removed.")
}

pub fn Term.add_duty(edit self, duty: Duty) -> DutyId {
  id = @last_duty_id + 1
  if @duties.has(id) { panic("no duty has an id past the last") }
  @check_title_is_allowed(id, duty.title)
  @duties[id] = duty
  @last_duty_id = id
  id
}

pub fn Term.change_duty(edit self, id: DutyId, duty: Duty) {
  if duty == @duty(id) { return }
  @check_is_unused(id)
  @check_title_is_allowed(id, duty.title)
  @duties[id] = duty
  @duties_revision += 1
}

pub fn Term.remove_duty(edit self, id: DutyId) {
  @check_is_unused(id)
  @duties.swap_remove(id)
}

fn Term.check_is_unused(self, id: DutyId) {
  if @offers.any((taken, offer) => taken == id or offer.pledge.conditions.has(id)) {
    fail calls.invalid("An offer takes or names this duty, so it has to stay as it is.")
  }

  if @standbys.any(((taken, _), pledge) => taken == id or pledge.conditions.has(id)) {
    fail calls.invalid("A standby takes or names this duty, so it has to stay as it is.")
  }
}

// People pick conditions by their titles, so no two may look alike, and none may have a blank
// character. A duty may keep the title that it has, even if an earlier release let it break those.
fn Term.check_title_is_allowed(self, id: DutyId, title: Str) {
  if @duties.get(id)?.title == title { return }
  likeness.check_adds_no_blank(none, title, field: "title")
  wanted = likeness.key(title)
  if @duties.any((other_id, other) => other_id != id and likeness.key(other.title) == wanted) {
    fail calls.invalid("This term already has a duty with that title.", field: "title")
  }
}
