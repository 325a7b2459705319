// The head's forms for adding a duty and editing one.
import editing { Draft }
import widgets/dialog
import ../../share/board { Entry }
import ../../share/duty { Duty, Kind }
import ../../src/duties
import ./layout { Field }
import ./looks { looking_at }

// This stays open, since duties are usually listed several at a time.
pub view NewDutyDialog(term_id: Str, on.close) {
  var draft = Draft<Duty>.blank()
  var last_added = ""

  <dialog.Dialog aria-label="New duty" on.close={on.close()}>
    <form
      edits={edit @draft}
      key={term_id}
      on.submit={
        title = copy @draft.title.text()
        _ = await Server.duties.add(term_id, form)
        form.reset()
        @last_added = title
        Window.focus("duty-title")
      }
    >
      <h2>"New duty"</h2>
      <DutyFields draft={edit @draft}/>
      <p role="status" class="success">
        if not @last_added.is_empty() { "{@last_added} has been added." }
      </p>
      <footer>
        <button type="button" on.click={on.close()}>"Done"</button>
        <button class="primary">"Add"</button>
      </footer>
    </form>
  </dialog.Dialog>
}

pub view EditDutyDialog(look: looking_at, term_id: Str, entry: Entry, on.close) {
  var draft = Draft.of(entry.duty)

  <dialog.Dialog aria-label="Edit the duty" on.close={on.close()}>
    <form
      edits={edit @draft}
      key={entry.id}
      on.submit={
        save = await look.begin_save()
        is_change = @draft.value() != entry.duty
        await Server.duties.change(term_id, entry.id, form)
        on.close()
        if is_change { await look.saved(save) }
      }
    >
      <h2>"Edit the duty"</h2>
      <DutyFields draft={edit @draft}/>
      <footer>
        <button type="button" on.click={on.close()}>"Cancel"</button>
        <button class="primary">"Save"</button>
      </footer>
    </form>
  </dialog.Dialog>
}

view DutyFields(edit draft: Draft<Duty>) {
  <Field label="Title" id="duty-title" value={edit @draft.title} required autofocus/>
  <div class="pair">
    <label>
      "Kind"
      <select value={edit @draft.kind}>
        for kind in Kind.all { <option value={kind.name}>{kind.label}</option> }
      </select>
    </label>
    <Field label="Hours in the term" inputmode="numeric" value={edit @draft.hours} required/>
  </div>
  <label>
    "Details"
    <textarea value={edit @draft.details} placeholder="Times, rooms and class size"></textarea>
  </label>
}
