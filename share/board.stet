// A term as the page is shown it.
import ./duty { Duty, Pledge, TermName }
import ./settling { DutyId }

// How near a duty is to being covered.
pub table Status | label: Str {
  adopted        | "Adopted"
  standing       | "Can stand"
  blocked        | "Blocked"
  vacant         | "No offer"
}

pub data Offer { lecturer_id: Text, lecturer: Text, pledge: Pledge }

pub data Entry {
  key id: DutyId,
  duty: Duty,
  status: Status,
  offer: Offer? = none,
  set_aside_in: Int? = none,   // The round, if its offer is blocked.
  adopted_in: Int? = none,     // The number of the adoption.
  standbys: List<Offer> = [],  // Oldest first.
}

pub fn Entry.lecturer(self) -> Text { @offer?.lecturer else "" }

pub fn Entry.has_standby_from(self, lecturer_id: Str) -> Bool {
  @standbys.any(standby => standby.lecturer_id == lecturer_id)
}

// For wording a standby as if it were the duty's offer. The status is still the duty's own.
pub fn Entry.taken_by(self, standby: Offer) -> Entry {
  Entry { id: @id, duty: @duty, status: @status, offer: standby }
}

// Whether this duty's offer has the other duty as a condition.
pub fn Entry.names(self, other: DutyId) -> Bool {
  @offer is some(offer) and offer.pledge.conditions.has(other)
}

// Whether it would be covered if the head adopted now.
pub fn Entry.is_covered(self) -> Bool { @status is :adopted | :standing }

pub data Board {
  id: Text,
  name: TermName,
  is_closed: Bool = false,
  offers_revision: Int = 0,
  duties_revision: Int = 0,
  entries: List<Entry>,  // These are in the order of their titles.
}

pub fn Board.find(self, id: DutyId) -> Entry? { @entries.first_where(entry => entry.id == id) }

// For an id that came from this board.
pub fn Board.entry(self, id: DutyId) -> Entry { @find(id) else panic("the board lists that duty") }

pub fn Board.with_status(self, status: Status) -> List<Entry> {
  @entries.filter(entry => entry.status == status)
}

pub fn Board.conditions_of(self, entry: Entry) -> List<Entry> {
  @entries.filter(other => entry.names(other.id))
}

pub fn Board.unmet_conditions_of(self, entry: Entry) -> List<Entry> {
  @conditions_of(entry).filter(named => not named.is_covered())
}

// How many duties have each status, in the order of `Status.all`.
pub type Tally = List<(Status, Int)>

pub fn Board.tally(self) -> Tally {
  Status.all.map(status => (status, @entries.count(entry => entry.status == status)))
}

// How many rounds set an offer aside.
pub fn Board.round_count(self) -> Int {
  @entries.filter_map(entry => entry.set_aside_in).max() else 0
}
