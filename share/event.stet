// What a term's history records. It holds titles and names as they were at the time, so that it
// still makes sense once an offer or a duty has gone.

// `unmet` has those of the conditions that weren't covered.
pub data Mention { duty: Text, lecturer: Text, conditions: List<Text>, unmet: List<Text> }

pub type Event =
  | offered(Mention)
  | changed(Mention)
  | withdrew(Mention)
  | adopted(number: Int, taken: List<Mention>, blocked: List<Mention>)
  | declined(offer: Mention, reason: Text)
  | released(offer: Mention, reason: Text, reopened: List<Mention>)
