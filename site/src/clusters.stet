// Sorts the duties that are still undecided into groups that depend on each other.
import ../../share/board { Board, Entry }
import ../../share/settling { DutyId }

// The largest group comes first. An adopted duty can't block anything, so it links nothing, and a
// duty that's linked to no other is left out.
pub fn clusters(board: Board) -> List<List<Entry>> {
  undecided = board.entries.filter(entry => entry.status != :adopted)
  var placed = Set<DutyId>(), found = List<List<Entry>>()
  for entry in undecided {
    cluster = gather(undecided, entry, edit placed)
    if cluster.size > 1 { found.push(cluster) }
  }

  found.sort_by(cluster => -cluster.size)
  found
}

// This follows an offer's conditions before the offers that name it, which keeps the members of a
// circle next to each other.
fn gather(undecided: [Entry], first: Entry, edit placed: Set<DutyId>) -> List<Entry> {
  var cluster = List<Entry>(), pending: List<Entry> = [first]
  while pending.pop() is some(entry) {
    if not placed.add(entry.id) { continue }
    pending.append(undecided.filter(other => other.names(entry.id)))
    pending.append(undecided.filter(other => entry.names(other.id)))
    cluster.push(entry)
  }

  cluster
}
