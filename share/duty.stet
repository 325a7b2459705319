// What people write about terms, duties and offers. A form shows the message after each `where`.
import ./settling { DutyId }

pub type TermName = Text
  where not it.is_blank() and it.char_count() <= 60, "Enter a name of up to 60 characters."

pub table Kind | label: Str {
  course       | "Course"
  committee    | "Committee"
  supervision  | "Supervision"
  examining    | "Examining"
  other        | "Other"
}

pub type Title = Text
  where not it.is_blank() and it.char_count() <= 80, "Enter a title of up to 80 characters."

pub type Hours = Int where 1 <= it <= 2_000, "Enter a whole number of hours, from 1 to 2,000."
pub type Note = Text where it.char_count() <= 1_000, "Keep this to 1,000 characters."

pub type Reason = Text
  where not it.is_blank() and it.char_count() <= 500, "Give a reason, in up to 500 characters."

// `hours` is for the whole term.
pub data Duty { title: Title, kind: Kind = :course, hours: Hours, details: Note = "" }

// What a lecturer says in an offer: the duties that have to be covered too, and a note for others.
pub data Pledge { conditions: Set<DutyId> = Set(), note: Note = "" }
