// The first screen, which lists the terms.
import icons { Icon }
import router
import widgets/dialog
import ../../src/account
import ../../src/terms { TermSummary }
import ./layout { Field, Shell }
import ./parts { TallyBar }

view TermsScreen() at "/" in Shell {
  live me = await Server.account.me()
  live all_terms = await Server.terms.list()
  live is_head = @me.may.has(:manage)
  var is_starting = false

  <title>"Terms"</title>
  <header>
    <hgroup>
      <h1>"Terms"</h1>
      <p>"Each term has its own duties, and its own offers to take them."</p>
    </hgroup>
    if @is_head {
      <button class="primary" on.click={@is_starting = true}>
        <Icon name={icons.plus}/>
        "Start a term"
      </button>
    }
  </header>
  if @all_terms.is_empty() {
    <div class="empty">
      <h2>"No terms yet"</h2>
      <p>
        if @is_head {
          "Start one, list its unfilled duties, and invite your lecturers."
        } else {
          "The head of department will list the unfilled duties here."
        }
      </p>
    </div>
  }
  <ul class="cards">
    for term in @all_terms { <TermCard term={term}/> }
  </ul>
  <HowItWorks/>
  if @is_starting {
    <NewTermDialog earlier={@all_terms} on.close={@is_starting = false}/>
  }
}

view HowItWorks() {
  <section>
    <h2>"How it works"</h2>
    <ol class="steps">
      <li>
        <h3>"Offer, on your terms"</h3>
        <p>
          "Reserve a duty, and name the others that have to be covered before you'll take it on."
        </p>
      </li>
      <li>
        <h3>"See what stands"</h3>
        <p>
          "Offers whose conditions aren't met are set aside, round by round. The rest stand, even if they only hold each other up."
        </p>
      </li>
      <li>
        <h3>"The head adopts"</h3>
        <p>
          "What stands becomes binding, all at once. A blocked offer keeps its place, and everyone sees what it's waiting for."
        </p>
      </li>
    </ol>
  </section>
}

view TermCard(term: TermSummary) {
  <li class="card stack term-card">
    <div class="row">
      <h2><a href="/terms/{term.id}">{term.name}</a></h2>
      if term.is_closed { <span class="badge end">"Closed"</span> }
    </div>
    <TallyBar tally={term.tally}/>
    <ul class="legend">
      for (status, count) in term.tally key status {
        <li class="key is-{status.name}">"{status.label}: {count}"</li>
      }
    </ul>
  </li>
}

view NewTermDialog(earlier: [TermSummary], on.close) {
  <dialog.Dialog aria-label="New term" on.close={on.close()}>
    <form
      on.submit={
        id = await Server.terms.start(form)
        router.push("/terms/{id}")
      }
    >
      <h2>"New term"</h2>
      <Field label="Name" name="name" placeholder="Autumn 2027" required autofocus/>
      if not earlier.is_empty() {
        <label>
          "Duties to start with"
          <select name="copy_from">
            <option value="">"None"</option>
            for term in earlier { <option value={term.id}>"The same as {term.name}"</option> }
          </select>
        </label>
      }
      <footer>
        <button type="button" on.click={on.close()}>"Cancel"</button>
        <button class="primary">"Start"</button>
      </footer>
    </form>
  </dialog.Dialog>
}
