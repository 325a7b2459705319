// A term as the page is shown it.
import ./duty { Duty, Pledge, TermName }
import ./settling { DutyId }

// How near a duty is to being covered.
pub table Status | label: Str {
  adopted        | "Adopted"
  standing       | "Can stand"
  blocked        | "Blocked"
  vacant         | "No offer"
}

pub data Offer { lecturer_id: Text, lecturer: Text, pledge: Pledge }

pub data Entry {
  key id: DutyId,
  duty: Duty,
  status: Status,
  offer: Offer? = none,
  set_aside_in: Int? = none,  // The round, if its offer is blocked.
  adopted_in: Int? = none,    // The number of the adoption.
}

pub data Board {
  id: Text,
  name: TermName,
  is_closed: Bool = false,
  offers_revision: Int = 0,
  duties_revision: Int = 0,
  entries: List<Entry>,  // These are in the order of their titles.
}

pub fn Board.find(self, id: DutyId) -> Entry? { @entries.first_where(entry => entry.id == id) }
