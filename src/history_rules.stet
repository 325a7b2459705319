// What `State.rules` asks of a line that's added to the history. This compares the term before and
// after the change, and doesn't use the board that the line was written from.
part history_proofs

import ../share/board { Board, Entry }
import ../share/event { Adoption, Event, Mention }
import ../share/prospects
import ../share/settling { DutyId }
import ./boards
import ./history {
  is_mention_of, quotes, quotes_adoption, quotes_all, quotes_each, quotes_groups, quotes_standby,
}
import ./state { State }
import ./term { Offer, StandbyId, Term, ends_one_standby, has_adopted_ticked, has_brought_in }
import ./term_rules

// What a change did to one duty's offer. An adoption passes over the offers that it leaves open.
type Fate =
  | untouched
  | made
  | reworded
  | replaced
  | removed
  | adopted
  | passed_over
  | released
  | reopened
  | handed_over
  | renumbered

// The line lists each offer or standby that the change touched, under what happened to it, and no
// others.
pub fn tells_the_change(event: Event, was: Term, now: Term, db: State) -> Bool {
  term_rules.changes_offers_or_standbys(was, now)
    and now.duties.all((id, _) => tells_of(event, id, was, now, db))
    and tells_of_standbys(event, was, now, db)
    and match event {
      :offered(offer) | :changed(offer) => now.duties.any(
        (id, _) => describes(offer, now, id, db) and fate_of(id, was, now) != :untouched
      )
      :withdrew(offer) | :declined(offer, _) => is_true(offer, :removed, was, now, db)
      :released(offer, _, reopened) => is_true(offer, :released, was, now, db)
        and reopened.all(other => is_true(other, :reopened, was, now, db))
      :stood_by(_) | :changed_standby(_) | :withdrew_standby(_) | :declined_standby(_, _) =>
        now.standbys != was.standbys
      :brought_in(_, _, _) => now.standbys != was.standbys and now.offers != was.offers
      :handed_over(_, outgoing, _, number, renumbered) => now.standbys != was.standbys
        and number == now.last_adoption
        and is_true(outgoing, :handed_over, was, now, db)
        and renumbered.all(other => is_true(other, :renumbered, was, now, db))

      // That leaves an adoption. Any new kind of line is refused until it has an arm here.
      else => event.as_adoption() is some(line)
        and line.number == now.last_adoption
        and line.taken.all(offer => is_true(offer, :adopted, was, now, db))
        and tells_of_the_rest(line, was, now, db)
    }
}

// An offer that an adoption passes over was held back if it could stand, and otherwise blocked.
fn tells_of_the_rest(line: Adoption, was: Term, now: Term, db: State) -> Bool {
  standing = term_rules.all_that_can_stand(was)
  rest = was.duties.keys().filter(id => fate_of(id, was, now) == :passed_over)
  lists_just(line.held_back, rest.filter(id => standing.has(id)), was, db)
    and lists_just(line.blocked, rest.filter(id => not standing.has(id)), was, db)
}

fn lists_just(mentions: [Mention], ids: [DutyId], saved: Term, db: State) -> Bool {
  mentions.all(listed => ids.any(id => describes(listed, saved, id, db)))
    and ids.all(id => mentions.any(listed => describes(listed, saved, id, db)))
}

fn tells_of_standbys(event: Event, was: Term, now: Term, db: State) -> Bool {
  now.standbys.all((id, pledge) => {
    if was.standbys.get(id) == pledge { return true }
    match (was.standbys.has(id), event) {
      (false, :stood_by(listed)) | (true, :changed_standby(listed)) =>
        describes_standby(listed, now, id, db)
      else => false
    }
  })
    and was.standbys.all(
      (id, _) => now.standbys.has(id) or match event {
        :withdrew_standby(listed)
          | :declined_standby(listed, _)
          | :brought_in(listed, _, _)
          | :handed_over(listed, _, _, _, _) => describes_standby(listed, was, id, db)

        // An ordinary offer ends its lecturer's standby for that duty, and has no other line.
        :offered(_) => not was.offers.has(id.0) and now.offers.get(id.0)?.lecturer_id == id.1
        else => false
      }
    )
}

fn is_true(mention: Mention, fate: Fate, was: Term, now: Term, db: State) -> Bool {
  was.duties.any((id, _) => describes(mention, was, id, db) and fate_of(id, was, now) == fate)
}

fn tells_of(event: Event, id: DutyId, was: Term, now: Term, db: State) -> Bool {
  match (fate_of(id, was, now), event) {
    (:untouched, _) | (:passed_over, :handed_over(_, _, _, _, _)) => true
    // See `tells_of_the_rest`.
    (:passed_over, _) => event.as_adoption() is not none
    (:adopted, _) =>
      event.as_adoption() is some(line) and line.taken.any(offer => describes(offer, was, id, db))
    (:replaced, :brought_in(incoming, some(outgoing), _))
      | (:handed_over, :handed_over(incoming, outgoing, _, _, _)) =>
        describes(incoming, now, id, db) and describes(outgoing, was, id, db)
    (:made, :offered(offer) | :brought_in(offer, none, _)) | (:reworded, :changed(offer)) =>
      describes(offer, now, id, db)
    (:removed, :withdrew(offer) | :declined(offer, _)) | (:released, :released(offer, _, _)) =>
      describes(offer, was, id, db)
    (:renumbered, :handed_over(_, _, _, _, listed)) | (:reopened, :released(_, _, listed)) =>
      listed.any(offer => describes(offer, was, id, db))
    else => false
  }
}

fn fate_of(id: DutyId, was: Term, now: Term) -> Fate {
  earlier = was.offers.get(id) else return if now.offers.has(id) { :made } else { :untouched }
  later = now.offers.get(id) else return if was.adopted.has(id) { :released } else { :removed }
  if later.lecturer_id != earlier.lecturer_id {
    return if was.adopted.has(id) { :handed_over } else { :replaced }
  }

  if later != earlier { return :reworded }
  match (was.adopted.has(id), now.adopted.has(id)) {
    (false, true) => :adopted
    (true, false) => :reopened
    (true, true) if now.adopted.get(id) != was.adopted.get(id) => :renumbered
    (false, false) if now.last_adoption != was.last_adoption => :passed_over
    else => :untouched
  }
}

fn describes(mention: Mention, saved: Term, id: DutyId, db: State) -> Bool {
  saved.offers.get(id) is some(offer) and has_words_of(mention, saved, id, offer, db)
}

fn describes_standby(mention: Mention, saved: Term, id: StandbyId, db: State) -> Bool {
  saved.standbys.get(id) is some(pledge)
    and has_words_of(mention, saved, id.0, Offer { lecturer_id: id.1, pledge }, db)
}

// Whether this has the duty, the lecturer and the conditions of that offer.
fn has_words_of(mention: Mention, saved: Term, id: DutyId, offer: Offer, db: State) -> Bool {
  if not has_title(saved, id, mention.duty) { return false }
  conditions = offer.pledge.conditions
  mention.lecturer_id == offer.lecturer_id
    and mention.lecturer == (db.names.get(offer.lecturer_id) else "")
    and mention.conditions.all(title => conditions.any(named => has_title(saved, named, title)))
    and conditions.all(named => {
      listed = saved.duties.get(named) else return true  // `State.invariants` refuses that.
      mention.conditions.has(listed.title)
    })
}

fn has_title(saved: Term, id: DutyId, title: Str) -> Bool {
  saved.duties.get(id) is some(listed) and listed.title == title
}
