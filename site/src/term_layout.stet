// What goes around a term's screens.
import editing { Draft }
import icons { Icon }
import router
import widgets/dialog
import widgets/tabs
import ../../share/board { Board }
import ../../share/duty { TermName }
import ../../src/account
import ../../src/boards
import ../../src/terms
import ./duty_forms { NewDutyDialog }
import ./layout { Field, Shell }

// Each name but the first is the last part of its screen's address.
table Tab  | label: Str {
  board    | "Duties"
  outcome  | "What stands"
  map      | "Map"
  workload | "Workload"
  history  | "History"
}

fn address_of(term_id: Str, tab: Tab) -> Href {
  if tab is :board { "/terms/{term_id}" } else { "/terms/{term_id}/{tab.name}" }
}

pub view TermLayout(term_id: Text, children: view()) at "/terms/{term_id}" in Shell {
  live me = await Server.account.me()
  live board = await Server.boards.of_term(term_id)
  live selected = Tab.from_name(router.segments().get(2) else "") else Tab.board

  <title>{@board.name}</title>
  <header>
    <h1>{@board.name}</h1>
    if @me.may.has(:manage) { <HeadsButtons board={@board}/> }
  </header>
  if @board.is_closed {
    <p class="alert">"This term is closed. It's kept as a record, and can't be changed."</p>
  }
  <tabs.Tabs
    id="term"
    aria-label="Views of this term"
    items={Tab.all}
    selected={@selected}
    on.select={router.push(address_of(term_id, value))}
  >
    view label(tab) { {tab.label} }
  </tabs.Tabs>
  <tabs.Panel id="term" class="stack loose">children()</tabs.Panel>
}

view HeadsButtons(board: Board) {
  var is_adding = false
  var is_renaming = false

  <div class="row">
    if board.is_closed {
      <button on.click={await Server.terms.set_closed(board.id, false)}>"Reopen term"</button>
    } else {
      <button class="ghost" on.click={@is_renaming = true}>"Rename"</button>
      <button
        class="ghost"
        on.click={
          detail = "Nobody can make, change or adopt an offer until you reopen it."
          if await dialog.confirm("Close {board.name}?", detail: detail, accept: "Close it") {
            await Server.terms.set_closed(board.id, true)
          }
        }
      >
        "Close term"
      </button>
      <button on.click={@is_adding = true}><Icon name={icons.plus}/>"Add duties"</button>
    }
  </div>
  if @is_adding {
    <NewDutyDialog term_id={board.id} on.close={@is_adding = false}/>
  }
  if @is_renaming {
    <RenameDialog id={board.id} name={board.name} on.close={@is_renaming = false}/>
  }
}

view RenameDialog(id: Str, name: TermName, on.close) {
  var draft = Draft.of(name)

  <dialog.Dialog aria-label="Rename the term" on.close={on.close()}>
    <form
      edits={edit @draft}
      key={id}
      on.submit={
        await Server.terms.rename(id, form)
        on.close()
      }
    >
      <h2>"Rename the term"</h2>
      <Field label="Name" value={edit @draft} required autofocus/>
      <footer>
        <button type="button" on.click={on.close()}>"Cancel"</button>
        <button class="primary">"Save"</button>
      </footer>
    </form>
  </dialog.Dialog>
}
