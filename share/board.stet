// A term as the page is shown it.
import ./duty { Duty, TermName }
import ./settling { DutyId }

pub data Entry { key id: DutyId, duty: Duty }

// The entries are in the order of their titles.
pub data Board { id: Text, name: TermName, is_closed: Bool, entries: List<Entry> }

pub fn Board.find(self, id: DutyId) -> Entry? { @entries.first_where(entry => entry.id == id) }
