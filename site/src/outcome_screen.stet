// Which offers survive, which were set aside and why, and the head's button to adopt.
import icons { Icon }
import widgets/dialog
import widgets/toasts
import ../../share/absence { Absences, Marks, marks_on, unmarked_standbys }
import ../../share/board { Board, Entry }
import ../../share/prospects
import ../../share/settling { DutyId }
import ../../share/wording
import ../../src/account
import ../../src/boards
import ../../src/decisions
import ./looks { looking_at }
import ./parts { DutyLinks, duty_link }
import ./term_layout { TermLayout }

view OutcomeScreen(term_id: Text) at "/terms/{term_id}/outcome" in TermLayout {
  live me = await Server.account.me()
  live board = await Server.boards.of_term(term_id)
  live absences = await Server.boards.absences(term_id)
  live marks = marks_on(@board, @absences)
  live may_adopt = @me.may.has(:manage) and not @board.is_closed

  // The duties that the head has unticked. Each outlasts its offer, so that no colleague's change
  // can tick a box again.
  var held_back = Set<DutyId>()

  <Verdict board={@board} may_adopt={@may_adopt} held_back={@held_back}/>

  // While the boxes are hidden, as in a closed term, the obstacles are as if all were ticked.
  <Obstacles
    board={@board}
    marks={@marks}
    absences={@absences}
    held_back={if @may_adopt { @held_back } else { Set<DutyId>() }}
  />
  <Remedies board={@board} absences={@absences}/>
  <div class="columns spaced">
    <Survivors board={@board} may_adopt={@may_adopt} held_back={edit @held_back}/>
    <SetAside board={@board}/>
  </div>
}

view Verdict(board: Board, may_adopt: Bool, held_back: Set<DutyId>) {
  live look = looking_at(board)
  live standing = board.with_status(:standing)
  live ticked = prospects.ticked(board, held_back)

  action adopt() {
    skip if running

    count = wording.offers(@ticked.size)
    var detail = "This binds the lecturers who offered to take {wording.titles(@ticked)}."
    left = prospects.unticked(board, held_back)
    if not left.is_empty() { detail += " It holds back {wording.titles(left)}." }
    if await dialog.confirm("Adopt {count}?", detail: detail, accept: "Adopt") {
      await @look.decide_on_all(seen => { await Server.decisions.adopt(board.id, seen, held_back) })

      toasts.show("You've adopted {count}.", kind: :success)
    }
  }

  <div class="card row verdict">
    <hgroup>
      <h2>
        match @standing.size {
          0 => "Nothing is ready to adopt"
          1 => "1 offer can stand"
          else => "{@standing.size} offers can stand together"
        }
      </h2>
      <p>
        if @standing.is_empty() {
          "An offer stands when each duty that it names has an offer that stands, or is adopted."
        } else {
          "That covers {wording.hours(@standing.sum(entry => entry.duty.hours))}. Nobody is bound until the head adopts."
        }
      </p>
    </hgroup>
    if may_adopt {
      <button class="primary end" disabled={@ticked.is_empty()} on.click={adopt()}>
        <Icon name={icons.stamp}/>
        "Adopt what stands"
      </button>
    }
  </div>
}

view Obstacles(board: Board, marks: Marks, absences: Absences, held_back: Set<DutyId>) {
  live obstacles = prospects.obstacles(board, marks, held_back)
  live shortfall = prospects.shortfall(board, held_back)

  if not @obstacles.is_empty() or @shortfall is not none {
    <section id="obstacles">
      <h2 class="danger">"What would stop the adoption"</h2>
      <p class="muted">
        "The head has to deal with each of these, or hold back the offers that it stops."
      </p>
      <ul class="list">
        if @shortfall is some(shortfall) {
          <li>
            <div>
              <DutyLinks board={board} entries={shortfall.stranded}/>
              <small>{shortfall.advice()}</small>
            </div>
          </li>
        }
        for entry in @obstacles {
          <li>
            <div>
              <a href={duty_link(board, entry)}>{entry.duty.title}</a>
              standbys = unmarked_standbys(board, absences, entry)
              <small>
                {marks[entry.id].advice(
                  entry.lecturer(),
                  entry.duty.title,
                  entry.status is :adopted,
                  not standbys.is_empty(),
                )}
              </small>
              if not standbys.is_empty() { <small>{wording.standing_by(standbys)}</small> }
            </div>
          </li>
        }
      </ul>
    </section>
  }
}

view Remedies(board: Board, absences: Absences) {
  live remedies = prospects.remedies(board, absences)

  if not @remedies.is_empty() {
    <section id="remedies">
      <h2>"Standbys that would stand"</h2>
      <ul class="list">
        for remedy in @remedies key remedy.entry.id {
          gained = wording.titles(remedy.gained)
          for standby in remedy.standbys key standby.lecturer_id {
            <li>
              <OfferLine board={board} entry={remedy.entry.taken_by(standby)}>
                if not gained.is_empty() {
                  <small class="reason is-standing">"It would unblock {gained}."</small>
                }
              </OfferLine>
            </li>
          }
        }
      </ul>
    </section>
  }
}

view Survivors(board: Board, may_adopt: Bool, edit held_back: Set<DutyId>) {
  live standing = board.with_status(:standing)
  live needs = prospects.needs_of(board)

  <section id="survivors">
    <h2>"What survives"</h2>
    if @standing.is_empty() {
      <p class="muted">"No offer is waiting to be adopted."</p>
    } else if may_adopt {
      <p class="muted">"Untick an offer to hold it back from this adoption."</p>
    }
    <ul class="list">
      for entry in @standing {
        <li>
          if may_adopt {
            <input
              type="checkbox"
              aria-label="Adopt {entry.duty.title}"
              data-never-store=""
              checked={not @held_back.has(entry.id)}
              on.change={
                if checked {
                  _ = @held_back.swap_remove(entry.id)
                } else {
                  _ = @held_back.add(entry.id)
                }
              }
            />
          }
          <OfferLine board={board} entry={entry}/>
          if prospects.reach(@needs, entry.id).has(entry.id) {
            <span class="badge toned is-standing">
              <Icon name={icons.refresh_cw}/>"In a circle"
            </span>
          }
        </li>
      }
    </ul>
  </section>
}

view SetAside(board: Board) {
  <section id="set-aside">
    <h2>"What was set aside"</h2>
    if board.round_count() == 0 { <p class="muted">"No offer is blocked."</p> }
    for round in 1..=board.round_count() {
      <h3 class="eyebrow">"Round {round}"</h3>
      <ul class="list">
        for entry in board.entries if entry.set_aside_in == round {
          <li>
            <OfferLine board={board} entry={entry}>
              <small class="reason is-blocked">
                {wording.why_blocked(board, entry)}
                if board.conditions_of(entry).any(named => named.status is :blocked) {
                  " That leads back to "
                  <DutyLinks
                    board={board}
                    entries={prospects.behind_blocked_conditions(board, entry)}
                  />
                  "."
                }
              </small>
            </OfferLine>
          </li>
        }
      </ul>
    }
  </section>
}

view OfferLine(board: Board, entry: Entry, children: view()) {
  <div>
    <a href={duty_link(board, entry)}>{entry.duty.title}</a>
    <small>"{entry.lecturer()}, {wording.proviso_of(board, entry)}"</small>
    if entry.offer is some(offer) and not offer.pledge.note.is_blank() {
      <small><i>"“{offer.pledge.note}”"</i></small>
    }
    children()
  </div>
}
