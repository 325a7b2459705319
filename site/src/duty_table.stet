// Every duty of a term, to search, filter and sort.
import fields
import extra/data_table { DataTable, FilterOption }
import ../../share/absence { Marks }
import ../../share/board { Board, Entry, Status }
import ../../share/settling { DutyId }
import ../../share/wording
import ./parts { AbsenceBadge, StatusBadge }

data DutyRow {
  id: DutyId,
  title: Text,
  kind: Text,
  hours: Int,
  lecturer: Text,
  proviso: Text,
  status: Status,
  standbys: Int,
}

DutyRow is fields.Fields

fn row_for(board: Board, entry: Entry) -> DutyRow {
  DutyRow {
    id: entry.id,
    title: entry.duty.title,
    kind: entry.duty.kind.label,
    hours: entry.duty.hours,
    lecturer: entry.lecturer(),
    proviso: if entry.offer is none { "" } else { wording.proviso_of(board, entry) },
    status: entry.status,
    standbys: entry.standbys.size,
  }
}

pub view DutyTable(board: Board, marks: Marks, may_offer: Bool) {
  live rows = board.entries.map(entry => row_for(board, entry))
  live statuses = Status.all.map(status => FilterOption { value: status.name, label: status.label })
  live columns = [
    data_table.column("title", "Duty", cell_class: "wrap"),
    data_table.column("kind", "Kind", filter: true, hidden: true),
    data_table.column("hours", "Hours"),
    data_table.column("lecturer", "Offer", cell_class: "wrap", also_shows: ["proviso"]),
    data_table.column("status", "Status", options: @statuses, cell_class: "card-top"),
  ]
  live table = data_table.table(@rows, row => "{row.id}", @columns)

  <DataTable table={@table} label="Duties">
    view cell(row, field) {
      match field {
        "title" => <div class="two-lines">
          <a class="row-link" href="/terms/{board.id}/duties/{row.id}">{row.title}</a>
          <small>{row.kind}</small>
        </div>
        "lecturer" if may_offer and row.status is :vacant => <div class="two-lines">
          <span class="invitation">"Make an offer"</span>
          <StandbyCount count={row.standbys}/>
        </div>
        "lecturer" => <div class="two-lines">
          <span>{row.lecturer}</span><small>{row.proviso}</small>
          <AbsenceBadge absence={marks.get(row.id)}/>
          <StandbyCount count={row.standbys}/>
        </div>
        "status" => <StatusBadge status={row.status}/>
        else => "{@table.cell_text(row, field)}"
      }
    }
  </DataTable>
}

view StandbyCount(count: Int) {
  if count > 0 {
    <small class="standby-count">{count.with_noun("standby", "standbys")}</small>
  }
}
