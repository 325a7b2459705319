// The head's two ways to take a duty back: declining an open offer, and releasing an adopted one.
import calls
import widgets/dialog
import ../../share/board { Board, Entry, Offer }
import ../../share/duty { Reason }
import ../../share/prospects
import ../../share/wording
import ../../src/decisions

pub view DeclineButton(board: Board, entry: Entry, offer: Offer) {
  live decision = calls.deciding_on(offer)
  var is_asking = false

  <button on.click={@is_asking = true}>"Decline offer"</button>
  if @is_asking {
    lost = prospects.relying_on(board, entry.id)
    <ReasonDialog
      heading="Decline {offer.lecturer}'s offer?"
      verb="Decline"
      on.close={@is_asking = false}
      on.give={await Server.decisions.decline(board.id, entry.id, @decision.seen, value)}
    >
      "{entry.duty.title} will be free for another offer."
      if not lost.is_empty() { " That would block {wording.titles(lost)}." }
    </ReasonDialog>
  }
}

pub view ReleaseButton(board: Board, entry: Entry) {
  live decision = calls.deciding_on(board.offers_revision)
  var is_asking = false

  <button on.click={@is_asking = true}>"Release from this duty"</button>
  if @is_asking {
    lost = prospects.relying_on(board, entry.id)
    reopened = lost.filter(other => other.status is :adopted)
    blocked = lost.filter(other => other.status is :standing)
    <ReasonDialog
      heading="Release {entry.lecturer()}?"
      verb="Release"
      on.close={@is_asking = false}
      on.give={await Server.decisions.release(board.id, entry.id, @decision.seen, value)}
    >
      "{entry.duty.title} will be unfilled again."
      if not reopened.is_empty() {
        " Nobody will be bound to {wording.titles(reopened)} any more, since that relied on it."
      }
      if not blocked.is_empty() { " That would block {wording.titles(blocked)}." }
    </ReasonDialog>
  }
}

view ReasonDialog(heading: Str, verb: Str, children: view(), on.give: Reason, on.close) {
  fn give(reason: Reason) { await on.give(reason) }

  <dialog.Dialog aria-label={heading} on.close={on.close()}>
    <form on.submit={await give(form)}>
      <h2>{heading}</h2>
      <p>children()</p>
      <div>
        <label>
          "A reason, which everyone can read" <textarea name="reason" required autofocus></textarea>
        </label>
      </div>
      <footer>
        <button type="button" on.click={on.close()}>"Cancel"</button>
        <button class="danger">{verb}</button>
      </footer>
    </form>
  </dialog.Dialog>
}
