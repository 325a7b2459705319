// What a term's history records. It holds titles as they were at the time, so that it still makes
// sense once an offer or a duty has gone.

pub data Mention {
  duty: Text,
  lecturer: Text,  // This is saved as their name at the time, and sent as their name today.
  conditions: List<Text>,
  unmet: List<Text>,          // Those of the conditions that weren't covered.
  lecturer_id: Text? = none,  // The first release saved none, so its lines keep their saved names.
}

pub type Event =
  | offered(Mention)
  | changed(Mention)
  | withdrew(Mention)
  | adopted(number: Int, taken: List<Mention>, blocked: List<Mention>)
  | declined(offer: Mention, reason: Text)
  | released(offer: Mention, reason: Text, reopened: List<Mention>)
  | stood_by(Mention)
  | changed_standby(Mention)
  | withdrew_standby(Mention)
  | declined_standby(standby: Mention, reason: Text)
  | brought_in(incoming: Mention, outgoing: Mention?, reason: Text)
  | handed_over(
    incoming: Mention,
    outgoing: Mention,
    reason: Text,
    number: Int,
    renumbered: List<Mention>,
  )
  // An adoption that held something back. `adopted` was saved without room for that. Write either
  // with `of_adoption`, and read either with `as_adoption`.
  | adopted_some(
    number: Int,
    taken: List<Mention>,
    blocked: List<Mention>,
    held_back: List<Mention>,
  )

// What an adoption's line says, whichever of its two cases it has.
pub data Adoption { number: Int, taken: [Mention], blocked: [Mention], held_back: [Mention] }

pub fn Event.of_adoption(
  number: Int,
  take taken: List<Mention>,
  take blocked: List<Mention>,
  take held_back: List<Mention>,
) -> Event {
  if held_back.is_empty() {
    :adopted(number, taken, blocked)
  } else {
    :adopted_some(number, taken, blocked, held_back)
  }
}

pub fn Event.as_adoption(self) -> Adoption? {
  match self {
    :adopted(number, taken, blocked) => Adoption { number, taken, blocked, held_back: [] }
    :adopted_some(number, taken, blocked, held_back) => Adoption {
      number,
      taken,
      blocked,
      held_back,
    }
    else => none
  }
}

pub fn Event.map_mentions(self, change: fn(Mention) -> Mention) -> Event {
  match self {
    :offered(offer) => :offered(change(offer))
    :changed(offer) => :changed(change(offer))
    :withdrew(offer) => :withdrew(change(offer))
    :adopted(number, taken, blocked) => :adopted(number, taken.map(change), blocked.map(change))
    :adopted_some(number, taken, blocked, held_back) =>
      :adopted_some(number, taken.map(change), blocked.map(change), held_back.map(change))
    :declined(offer, reason) => :declined(change(offer), reason)
    :released(offer, reason, reopened) => :released(change(offer), reason, reopened.map(change))
    :stood_by(standby) => :stood_by(change(standby))
    :changed_standby(standby) => :changed_standby(change(standby))
    :withdrew_standby(standby) => :withdrew_standby(change(standby))
    :declined_standby(standby, reason) => :declined_standby(change(standby), reason)
    :brought_in(incoming, outgoing, reason) =>
      :brought_in(change(incoming), outgoing.map(change), reason)
    :handed_over(incoming, outgoing, reason, number, renumbered) =>
      :handed_over(change(incoming), change(outgoing), reason, number, renumbered.map(change))
  }
}
