// A duty's standbys, how each would fare, and what the viewer may do about them.
import avatar { Avatar }
import ../../share/absence { Absence, Absences, Marks, mark_on_standby }
import ../../share/board { Board, Entry, Offer }
import ../../share/prospects
import ../../share/wording
import ../../src/account { Me }
import ./forecast_notes { StandbyNote }
import ./parts { AbsenceBadge }

pub view StandbyList(board: Board, marks: Marks, absences: Absences, entry: Entry, me: Me) {
  if not entry.standbys.is_empty() {
    <section id="standbys" class="stack">
      <h2>"Standbys"</h2>
      <p class="muted">"A standby covers nothing until the head brings it in."</p>
      for standby in entry.standbys key standby.lecturer_id {
        <StandbyCard
          board={board}
          marks={marks}
          entry={entry}
          standby={standby}
          absence={mark_on_standby(board, absences, standby)}
          me={me}
        />
      }
    </section>
  }
}

view StandbyCard(
  board: Board,
  marks: Marks,
  entry: Entry,
  standby: Offer,
  absence: Absence?,
  me: Me,
) {
  live is_mine = standby.lecturer_id == me.id
  live forecast = prospects.if_offered(board, entry.id, standby.pledge.conditions.keys())

  <div class="card stack standby">
    <div class="row">
      <Avatar name={standby.lecturer}/>
      <strong>{standby.lecturer}</strong>
      if @is_mine { <span class="badge">"You"</span> }
      <AbsenceBadge absence={absence}/>
    </div>
    <p class="pledge">
      "I'll take {entry.duty.title}, {wording.proviso_of(board, entry.taken_by(standby))}."
    </p>
    if not standby.pledge.note.is_blank() { <p class="as-typed muted">{standby.pledge.note}</p> }
    <StandbyNote
      board={board}
      marks={marks}
      entry={entry}
      forecast={@forecast}
      bar={absence.map(found => found.bar_to_standby(standby.lecturer))}
    />
  </div>
}
