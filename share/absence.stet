// Why the lecturer behind an offer can't be counted on any more.

pub type Absence = disabled | in_office

// Someone who moves to the office keeps the duties that they were already bound to.
pub fn Absence.affects(self, is_adopted: Bool) -> Bool { self is :disabled or not is_adopted }

// Says why this person's offer stops an adoption, and what the head can do about it.
pub fn Absence.advice(self, name: Str, title: Str, is_adopted: Bool) -> Text {
  match self {
    :disabled if is_adopted => "{name}'s account is disabled. Release them from {title} first."
    :disabled => "{name}'s account is disabled. Decline their offer for {title} first."
    :in_office => "{name} is now in the office. Decline their offer for {title} first, or have them withdraw it."
  }
}
