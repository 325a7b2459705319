// A term at a glance: how much is covered, the viewer's own offers, where another would help, and
// every duty.
import ../../share/absence { marks_on }
import ../../share/board { Board, Status }
import ../../share/prospects
import ../../share/wording
import ../../src/account
import ../../src/account { Me }
import ../../src/boards
import ./duty_table { DutyTable }
import ./parts { DutyItem, TallyBar, duty_link }
import ./term_layout { TermLayout }

view BoardScreen(term_id: Text) at "/terms/{term_id}" in TermLayout {
  live me = await Server.account.me()
  live board = await Server.boards.of_term(term_id)
  live absences = await Server.boards.absences(term_id)
  live marks = marks_on(@board, @absences)

  if @board.entries.is_empty() {
    <div class="empty">
      <h2>"No duties yet"</h2>
      <p>
        if @me.may.has(:manage) {
          "Add the courses and committees that still need someone."
        } else {
          "The head of department hasn't listed any for this term."
        }
      </p>
    </div>
  } else {
    <Totals board={@board}/>
    <div class="with-aside aside-first">
      <div>
        <DutyTable
          board={@board}
          marks={@marks}
          may_offer={@me.may.has(:offer) and not @board.is_closed}
        />
      </div>
      <aside class="stack loose">
        <OwnOffers board={@board} me={@me}/>
        if not @board.is_closed { <Openings board={@board}/> }
      </aside>
    </div>
  }
}

view Totals(board: Board) {
  <div class="stack">
    <dl class="stats">
      for status in Status.all {
        entries = board.with_status(status)
        <div>
          <dt class="key is-{status.name}">{status.label}</dt>
          <dd>"{entries.size}"</dd>
          <dd>{wording.hours(entries.sum(entry => entry.duty.hours))}</dd>
        </div>
      }
    </dl>
    <TallyBar tally={board.tally()}/>
  </div>
}

view OwnOffers(board: Board, me: Me) {
  live own = board.entries.filter(entry => entry.offer?.lecturer_id == me.id)
  live standbys = board.entries.flat_map(entry => {
    entry.standbys.filter(standby => standby.lecturer_id == me.id).map(it => entry.taken_by(it))
  })

  live has_none = @own.is_empty() and @standbys.is_empty()

  if me.may.has(:offer) or not @has_none {
    <section id="own-offers">
      <h2>"Your offers"</h2>
      if @has_none {
        <p class="muted">
          if board.is_closed {
            "You made none."
          } else {
            "None yet. Pick a duty that has no offer."
          }
        </p>
      } else {
        <ul class="list">
          for entry in @own {
            <DutyItem board={board} entry={entry}>
              if entry.status is :blocked {
                "Waiting for {wording.titles(prospects.missing_for(board, entry.id))}"
              } else {
                {wording.hours(entry.duty.hours)}
              }
            </DutyItem>
          }
          for entry in @standbys {
            <li>
              <div>
                <a href={duty_link(board, entry)}>{entry.duty.title}</a>
                <small>"Standing by, {wording.proviso_of(board, entry)}"</small>
              </div>
              <span class="badge">"Standby"</span>
            </li>
          }
        </ul>
      }
    </section>
  }
}

view Openings(board: Board) {
  live openings = prospects.openings(board)

  if not @openings.is_empty() {
    <section id="openings">
      <h2>"Where an offer would help"</h2>
      <ul class="list">
        for opening in @openings key opening.entry.id {
          <li>
            <div>
              <a href={duty_link(board, opening.entry)}>{opening.entry.duty.title}</a>
              <small>"Holds up {wording.offers(opening.waiting)}"</small>
            </div>
            if opening.unblocks > 0 {
              <span class="badge toned is-standing">"Unblocks {opening.unblocks}"</span>
            }
          </li>
        }
      </ul>
    </section>
  }
}
