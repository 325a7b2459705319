// Sentences about offers.
import ./board { Board, Entry, Offer }

// Gives "A", "A and B" or "A, B and C". A title that could be read as two is put in quotes.
pub fn in_words(names: [Text]) -> Text {
  items = names.map(name => if name.contains(" and ") or name.has(',') { "“{name}”" } else { name })
  last = items.last() else return ""
  if items.size == 1 { last } else { "{items[..items.size - 1].join(", ")} and {last}" }
}

pub fn titles(entries: [Entry]) -> Text { in_words(entries.map(entry => Text(entry.duty.title))) }

// Follows an offer, as in "I'll take Logic, if Ethics is covered".
pub fn proviso(conditions: [Text]) -> Text {
  match conditions.size {
    0 => "with no conditions"
    1 => "if {conditions[0]} is covered"
    else => "if {in_words(conditions)} are covered"
  }
}

pub fn proviso_of(board: Board, entry: Entry) -> Text {
  proviso(board.conditions_of(entry).map(named => Text(named.duty.title)))
}

// Says which of a blocked offer's own conditions aren't met, and why.
pub fn why_blocked(board: Board, entry: Entry) -> Text {
  unmet = board.unmet_conditions_of(entry)
  vacant = unmet.filter(named => named.status is :vacant)
  blocked = unmet.filter(named => named.status is :blocked)
  var sentences = List<Text>()
  if not vacant.is_empty() {
    sentences.push("Nobody has offered to take {titles(vacant)}.")
  }

  if blocked.size == 1 {
    sentences.push("The offer for {titles(blocked)} is blocked.")
  }

  if blocked.size > 1 {
    sentences.push("The offers for {titles(blocked)} are blocked.")
  }

  sentences.join(" ")
}

// Says which of a standby's conditions stop a handover.
pub fn not_adopted(conditions: [Text]) -> Text {
  verb = if conditions.size == 1 { "isn't" } else { "aren't" }
  "The standby names {in_words(conditions)}, which {verb} adopted."
}

pub fn standing_by(standbys: [Offer]) -> Text {
  verb = if standbys.size == 1 { "is" } else { "are" }
  "{in_words(standbys.map(standby => copy standby.lecturer))} {verb} standing by for it."
}

pub fn hours(count: Int) -> Text { count.with_noun("hour", "hours") }
pub fn offers(count: Int) -> Text { count.with_noun("offer", "offers") }

expect in_words([]) == "" and in_words(["A", "B", "C"]) == "A, B and C"
expect proviso(["A"]) == "if A is covered" and proviso(["A", "B"]) == "if A and B are covered"
expect in_words(["Mind and Body", "Logic"]) == "“Mind and Body” and Logic"
