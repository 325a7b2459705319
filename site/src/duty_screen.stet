// One duty: its offer or a form to make one, what that depends on, and what depends on it.
import icons { Icon }
import router
import widgets/dialog
import ../../share/absence { Absences, Marks, marks_on }
import ../../share/board { Board, Entry }
import ../../share/settling { DutyId }
import ../../share/wording
import ../../src/account
import ../../src/account { Me }
import ../../src/boards
import ../../src/duties
import ./duty_forms { EditDutyDialog }
import ./layout { Shell }
import ./looks { looking_at }
import ./offer_card { OfferCard }
import ./offer_forms { PledgeForm }
import ./parts { DutyItem, DutyLinks, StatusBadge }
import ./standby_list { StandbyList }

view DutyScreen(term_id: Text, duty_id: DutyId) at "/terms/{term_id}/duties/{duty_id}" in Shell {
  live me = await Server.account.me()
  live board = await Server.boards.of_term(term_id)
  live absences = await Server.boards.absences(term_id)
  live marks = marks_on(@board, @absences)

  <a class="back" href="/terms/{term_id}"><Icon name={icons.arrow_left}/>{@board.name}</a>
  if @board.find(duty_id) is some(entry) {
    <DutyPage board={@board} marks={@marks} absences={@absences} entry={entry} me={@me}/>
  } else {
    <h1>"That duty has been removed."</h1>
  }
}

view DutyPage(board: Board, marks: Marks, absences: Absences, entry: Entry, me: Me) {
  live look = looking_at(board, duty: entry.id)
  live duty = entry.duty
  live conditions = board.conditions_of(entry)
  live dependents = board.entries.filter(other => other.names(entry.id))
  live is_in_use = entry.offer is not none or not @dependents.is_empty()
  live held_by = board.entries.filter(other => {
    other.standbys.any(standby => other.id == entry.id or standby.pledge.conditions.has(entry.id))
  })

  <title>{@duty.title}</title>
  <header>
    <hgroup>
      <h1>{@duty.title}</h1>
      <p class="row">
        <StatusBadge status={entry.status}/>
        <span>"{@duty.kind.label} · {wording.hours(@duty.hours)}"</span>
      </p>
    </hgroup>
    if me.may.has(:manage) and not board.is_closed {
      if @is_in_use {
        <small class="muted">
          "This duty can't be edited while an offer takes it or names it."
        </small>
      } else if not @held_by.is_empty() {
        <small class="muted">
          "This duty can't be edited while a standby for "
          <DutyLinks board={board} entries={@held_by}/>
          " takes it or names it."
        </small>
      } else {
        <DutyButtons look={@look} board={board} entry={entry}/>
      }
    }
  </header>
  if not @duty.details.is_blank() { <div class="as-typed">{@duty.details}</div> }
  <div class="with-aside">
    <div class="stack loose">
      if entry.offer is some(offer) {
        <OfferCard
          look={@look}
          board={board}
          marks={marks}
          absences={absences}
          entry={entry}
          offer={offer}
          me={me}
        />
      } else if me.may.has(:offer) and not board.is_closed {
        <PledgeForm look={@look} board={board} marks={marks} entry={entry} job={:make_offer}>
          <small class="hint">
            if entry.has_standby_from(me.id) { "This ends your standby. " }
            "You can change or withdraw it until the head adopts it."
          </small>
        </PledgeForm>
      } else {
        <p class="empty">"Nobody has offered to take this duty."</p>
      }
      <StandbyList
        look={@look}
        board={board}
        marks={marks}
        absences={absences}
        entry={entry}
        me={me}
      />
    </div>
    <aside class="stack loose">
      if not @conditions.is_empty() {
        <section id="conditions-named">
          <h2>"Its conditions"</h2>
          <RelatedDuties board={board} marks={marks} entries={@conditions}/>
        </section>
      }
      <section id="dependents">
        <h2>"Offers that name it"</h2>
        if @dependents.is_empty() {
          <p class="muted">"No offer has this duty as a condition."</p>
        } else {
          <RelatedDuties board={board} marks={marks} entries={@dependents}/>
        }
      </section>
    </aside>
  </div>
}

view RelatedDuties(board: Board, marks: Marks, entries: [Entry]) {
  <ul class="list">
    for entry in entries {
      <DutyItem board={board} entry={entry} absence={marks.get(entry.id)}>
        if entry.offer is some(offer) {
          "{offer.lecturer}, {wording.proviso_of(board, entry)}"
        } else {
          {wording.hours(entry.duty.hours)}
        }
      </DutyItem>
    }
  </ul>
}

view DutyButtons(look: looking_at, board: Board, entry: Entry) {
  var is_editing = false

  <div class="row">
    <button class="ghost" on.click={@is_editing = true}>"Edit duty"</button>
    <button
      class="ghost"
      on.click={
        if await dialog.confirm(
          "Remove {entry.duty.title}?",
          accept: "Remove",
          is_destructive: true,
        ) {
          await look.decide(:duty, entry.duty, seen => {
            await Server.duties.remove(board.id, entry.id, seen)
          })

          router.push("/terms/{board.id}")
        }
      }
    >
      "Remove duty"
    </button>
  </div>
  if @is_editing {
    <EditDutyDialog look={look} term_id={board.id} entry={entry} on.close={@is_editing = false}/>
  }
}
