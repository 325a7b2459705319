// How the hours are shared out, and a spreadsheet of who is bound to what.
import browser
import csv
import fields
import icons { Icon }
import extra/data_table
import ../../share/board { Board, Entry, Status }
import ../../share/wording
import ../../src/boards
import ./term_layout { TermLayout }

// The numbers are hours. `duties` has the titles of those that are adopted.
data Load { id: Text, name: Text, duties: Text, adopted: Int, standing: Int, blocked: Int }

Load is fields.Fields

fn Load.total(self) -> Int { @adopted + @standing + @blocked }

fn loads(board: Board) -> List<Load> {
  var by_lecturer = Map<Text, List<Entry>>()
  for entry in board.entries {
    if entry.offer is some(offer) { by_lecturer.get_or_insert(offer.lecturer_id, []).push(entry) }
  }

  by_lecturer.map((id, entries) => Load {
    id,
    name: entries[0].lecturer(),
    duties: wording.titles(entries.filter(entry => entry.status is :adopted)),
    adopted: hours_with(entries, :adopted),
    standing: hours_with(entries, :standing),
    blocked: hours_with(entries, :blocked),
  })
}

fn hours_with(entries: [Entry], status: Status) -> Int {
  entries.filter(entry => entry.status == status).sum(entry => entry.duty.hours)
}

view WorkloadScreen(term_id: Text) at "/terms/{term_id}/workload" in TermLayout {
  live board = await Server.boards.of_term(term_id)
  live rows = loads(@board)
  live heaviest = @rows.map(load => load.total()).max() else 1
  live columns = [
    data_table.column("name", "Lecturer"),
    data_table.column("duties", "Bound to", sortable: false, cell_class: "wrap"),
    data_table.column("adopted", "Adopted"),
    data_table.column("standing", "Can stand"),
    data_table.column("blocked", "Blocked"),
    data_table.column("share", "Share", width: 240, cell_class: "wide-only", has_data: false),
  ]
  live table = data_table.table(@rows, load => copy load.id, @columns, default_sort: "name")

  <div class="row">
    <p class="muted">"Each lecturer's hours, by how far their offers have come."</p>
    <button
      class="end"
      disabled={@board.with_status(:adopted).is_empty()}
      on.click={Files.download(File([rota(@board)], "{@board.name}.csv"))}
    >
      <Icon name={icons.download}/>
      "Download adopted duties"
    </button>
  </div>
  <data_table.Table table={@table} label="Workload" empty="Nobody has made an offer yet.">
    view cell(load, field) {
      match field {
        "share" => <LoadBar load={load} heaviest={@heaviest}/>
        else => "{@table.cell_text(load, field)}"
      }
    }
  </data_table.Table>
  if @table.page_count > 1 { <data_table.Footer table={@table}/> }
}

view LoadBar(load: Load, heaviest: Int) {
  <svg class="load" viewBox="0 0 {heaviest} 1" preserveAspectRatio="none" aria-hidden="true">
    <rect class="is-adopted" x="0" width={load.adopted} height="1"/>
    <rect class="is-standing" x={load.adopted} width={load.standing} height="1"/>
    <rect class="is-blocked" x={load.adopted + load.standing} width={load.blocked} height="1"/>
  </svg>
}

fn rota(board: Board) -> Text {
  var sheet = csv.Writer.for_people(',', [:words, :words, :general, :words])
  sheet.write_row(["Duty", "Kind", "Hours", "Lecturer"])
  for entry in board.with_status(:adopted) {
    duty = entry.duty
    sheet.write_row([duty.title, duty.kind.label, "{duty.hours}", entry.lecturer()])
  }

  "\u{feff}{sheet.take_text()}"  // Without that mark, Excel garbles accented letters.
}
