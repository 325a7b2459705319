// One duty.
import calls
import icons { Icon }
import router
import widgets/dialog
import ../../share/board { Board, Entry }
import ../../share/settling { DutyId }
import ../../src/account
import ../../src/account { Me }
import ../../src/boards
import ../../src/duties
import ./duty_forms { EditDutyDialog }
import ./layout { Shell }

view DutyScreen(term_id: Text, duty_id: DutyId) at "/terms/{term_id}/duties/{duty_id}" in Shell {
  live me = await Server.account.me()
  live board = await Server.boards.of_term(term_id)

  <a class="back" href="/terms/{term_id}"><Icon name={icons.arrow_left}/>{@board.name}</a>
  if @board.find(duty_id) is some(entry) {
    <DutyPage board={@board} entry={entry} me={@me}/>
  } else {
    <h1>"That duty has been removed."</h1>
  }
}

view DutyPage(board: Board, entry: Entry, me: Me) {
  live duty = entry.duty

  <title>{@duty.title}</title>
  <header>
    <hgroup>
      <h1>{@duty.title}</h1>
      <p>"{@duty.kind.label} · {@duty.hours.with_noun("hour", "hours")}"</p>
    </hgroup>
    if me.may.has(:manage) and not board.is_closed { <DutyButtons board={board} entry={entry}/> }
  </header>
  if not @duty.details.is_blank() { <p class="as-typed">{@duty.details}</p> }
}

view DutyButtons(board: Board, entry: Entry) {
  live decision = calls.deciding_on(entry.duty)
  var is_editing = false

  <div class="row">
    <button class="ghost" on.click={@is_editing = true}>"Edit duty"</button>
    <button
      class="ghost"
      on.click={
        if await dialog.confirm(
          "Remove {entry.duty.title}?",
          accept: "Remove",
          is_destructive: true,
        ) {
          await Server.duties.remove(board.id, entry.id, @decision.seen)
          router.push("/terms/{board.id}")
        }
      }
    >
      "Remove duty"
    </button>
  </div>
  if @is_editing {
    <EditDutyDialog term_id={board.id} entry={entry} on.close={@is_editing = false}/>
  }
}
