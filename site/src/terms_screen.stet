// The first screen, which lists the terms.
import icons { Icon }
import widgets/dialog
import ../../src/account
import ../../src/terms { TermSummary }
import ./layout { Field, Shell }

view TermsScreen() at "/" in Shell {
  live me = await Server.account.me()
  live all_terms = await Server.terms.list()
  live is_head = @me.may.has(:manage)
  var is_starting = false

  <title>"Terms"</title>
  <header>
    <hgroup>
      <h1>"Terms"</h1>
      <p>"Each term has its own duties, and its own offers to take them."</p>
    </hgroup>
    if @is_head {
      <button class="primary" on.click={@is_starting = true}>
        <Icon name={icons.plus}/>
        "Start a term"
      </button>
    }
  </header>
  if @all_terms.is_empty() {
    <div class="empty">
      <h2>"No terms yet"</h2>
      <p>
        if @is_head {
          "Start one, list its unfilled duties, and invite your lecturers."
        } else {
          "The head of department will list the unfilled duties here."
        }
      </p>
    </div>
  }
  <ul class="cards">
    for term in @all_terms { <TermCard term={term}/> }
  </ul>
  if @is_starting { <NewTermDialog on.close={@is_starting = false}/> }
}

view TermCard(term: TermSummary) {
  <li class="card stack term-card"><h2>{term.name}</h2></li>
}

view NewTermDialog(on.close) {
  <dialog.Dialog aria-label="New term" on.close={on.close()}>
    <form
      on.submit={
        _ = await Server.terms.start(form)
        on.close()
      }
    >
      <h2>"New term"</h2>
      <Field label="Name" name="name" placeholder="Autumn 2027" required autofocus/>
      <footer>
        <button type="button" on.click={on.close()}>"Cancel"</button>
        <button class="primary">"Start"</button>
      </footer>
    </form>
  </dialog.Dialog>
}
