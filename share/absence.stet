// Offers whose lecturers can't be counted on any more.
import ./board { Board, Entry, Offer }
import ./settling { DutyId }

pub table Absence | label: Str {
  disabled        | "Account disabled"
  in_office       | "Now in the office"
}

// By the lecturer's id.
pub type Absences = Map<Text, Absence>

// By the duty whose offer is marked.
pub type Marks = Map<DutyId, Absence>

// Someone who moves to the office keeps the duties that they were already bound to.
pub fn Absence.affects(self, is_adopted: Bool) -> Bool { self is :disabled or not is_adopted }

pub fn marks_on(board: Board, absences: Absences) -> Marks {
  var marks = Marks()
  if board.is_closed { return marks }
  for entry in board.entries {
    offer = entry.offer else continue
    absence = absences.get(offer.lecturer_id) else continue
    if absence.affects(entry.status is :adopted) { marks[entry.id] = absence }
  }

  marks
}

// A standby is marked as an unadopted offer would be.
pub fn mark_on_standby(board: Board, absences: Absences, standby: Offer) -> Absence? {
  if board.is_closed { none } else { absences.get(standby.lecturer_id) }
}

pub fn unmarked_standbys(board: Board, absences: Absences, entry: Entry) -> List<Offer> {
  entry.standbys.filter(standby => mark_on_standby(board, absences, standby) is none)
}

pub fn Absence.reason(self, name: Str) -> Text {
  match self {
    :disabled => "{name}'s account is disabled"
    :in_office => "{name} is now in the office"
  }
}

// Says why this person's standby is refused.
pub fn Absence.bar_to_standby(self, name: Str) -> Text {
  "The standby can't be brought in, since {@reason(name)}."
}

// Says why this person's offer stops a handover.
pub fn bar_to_handover(name: Str, title: Str) -> Text {
  "The standby would rely on {name}'s offer for {title}, but {Absence.disabled.reason(name)}."
}

// Says why this person's offer stops an adoption, and what the head can do about it.
// `has_standby` counts only unmarked ones.
pub fn Absence.advice(self, name: Str, title: Str, is_adopted: Bool, has_standby: Bool) -> Text {
  remedy: Text = match self {
    :disabled if is_adopted and has_standby => "Hand {title} over or release them first"
    :disabled if is_adopted => "Release them from {title} first"
    :disabled => "Decline their offer for {title} first"
    :in_office => "Decline their offer for {title} first, or have them withdraw it"
  }

  "{@reason(name)}. {remedy}."
}
