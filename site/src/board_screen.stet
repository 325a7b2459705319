// A term's duties.
import fields
import extra/data_table { DataTable }
import ../../share/board { Board, Entry }
import ../../share/settling { DutyId }
import ../../src/boards
import ./term_layout { TermLayout }

view BoardScreen(term_id: Text) at "/terms/{term_id}" in TermLayout {
  live board = await Server.boards.of_term(term_id)

  <DutyTable board={@board}/>
}

data DutyRow { id: DutyId, title: Text, kind: Text, hours: Int }

DutyRow is fields.Fields

fn DutyRow.new(entry: Entry) -> DutyRow {
  DutyRow {
    id: entry.id,
    title: entry.duty.title,
    kind: entry.duty.kind.label,
    hours: entry.duty.hours,
  }
}

view DutyTable(board: Board) {
  live rows = board.entries.map(entry => DutyRow(entry))
  live columns = [
    data_table.column("title", "Duty", cell_class: "wrap"),
    data_table.column("kind", "Kind", filter: true),
    data_table.column("hours", "Hours"),
  ]
  live table = data_table.table(@rows, row => "{row.id}", @columns)

  <DataTable table={@table} label="Duties" empty="No duties have been listed yet.">
    view cell(row, field) {
      match field {
        "title" => <a class="row-link" href="/terms/{board.id}/duties/{row.id}">{row.title}</a>
        else => "{@table.cell_text(row, field)}"
      }
    }
  </DataTable>
}
