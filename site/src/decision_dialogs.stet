// The head's decisions that ask for a reason: declining an offer or a standby, releasing an adopted
// offer, and bringing a standby in.
import widgets/dialog
import ../../share/board { Board, Entry, Offer }
import ../../share/duty { Reason }
import ../../share/prospects
import ../../share/wording
import ../../src/decisions
import ./looks { looking_at }

pub view DeclineButton(look: looking_at, board: Board, entry: Entry, offer: Offer) {
  var is_asking = false

  <button on.click={@is_asking = true}>"Decline offer"</button>
  if @is_asking {
    lost = prospects.relying_on(board, entry.id)
    <ReasonDialog
      heading="Decline {offer.lecturer}'s offer?"
      verb="Decline"
      revision={board.offers_revision}
      on.close={@is_asking = false}
      on.give={await look.decide(:offer, offer, seen => {
        await Server.decisions.decline(board.id, entry.id, seen, value)
      })}
    >
      <p>
        "{entry.duty.title} will be free for another offer."
        if not lost.is_empty() { " That would block {wording.titles(lost)}." }
      </p>
    </ReasonDialog>
  }
}

// `standbys` has the duty's unmarked ones.
pub view ReleaseButton(look: looking_at, board: Board, entry: Entry, standbys: [Offer]) {
  var is_asking = false

  <button on.click={@is_asking = true}>"Release from this duty"</button>
  if @is_asking {
    lost = prospects.relying_on(board, entry.id)
    reopened = lost.filter(other => other.status is :adopted)
    blocked = lost.filter(other => other.status is :standing)
    <ReasonDialog
      heading="Release {entry.lecturer()}?"
      verb="Release"
      revision={board.offers_revision}
      on.close={@is_asking = false}
      on.give={await look.decide_on_all(seen => {
        await Server.decisions.release(board.id, entry.id, seen, value)
      })}
    >
      <p>
        "{entry.duty.title} will be unfilled again."
        if not reopened.is_empty() {
          " Nobody will be bound to {wording.titles(reopened)} any more, since that relied on it."
        }
        if not blocked.is_empty() { " That would block {wording.titles(blocked)}." }
      </p>
      if not standbys.is_empty() {
        <p>"{wording.standing_by(standbys)} A handover would keep everyone else bound."</p>
      }
    </ReasonDialog>
  }
}

pub view DeclineStandbyButton(look: looking_at, board: Board, entry: Entry, standby: Offer) {
  var is_asking = false

  <button
    class="ghost"
    aria-label="Decline standby from {standby.lecturer}"
    on.click={@is_asking = true}
  >
    "Decline standby"
  </button>
  if @is_asking {
    <ReasonDialog
      heading="Decline {standby.lecturer}'s standby?"
      verb="Decline"
      revision={board.offers_revision}
      on.close={@is_asking = false}
      on.give={await look.decide(:standby(standby.lecturer_id), standby, seen => {
        await Server.decisions.decline_standby(board.id, entry.id, seen, value)
      })}
    >
      <p>"{standby.lecturer} won't be standing by for {entry.duty.title} any more."</p>
    </ReasonDialog>
  }
}

// `children` has the standby's own words and its forecast, which the head has to see.
pub view BringInButton(
  look: looking_at,
  board: Board,
  entry: Entry,
  standby: Offer,
  is_barred: Bool,
  children: view(),
) {
  live is_handover = entry.status is :adopted
  var is_asking = false

  <button disabled={is_barred} on.click={@is_asking = true}>
    if @is_handover { "Hand over to {standby.lecturer}" } else { "Bring in {standby.lecturer}" }
  </button>
  if @is_asking {
    <ReasonDialog
      heading={
        if @is_handover {
          "Hand {entry.duty.title} over to {standby.lecturer}?"
        } else {
          "Bring in {standby.lecturer}?"
        }
      }
      verb={if @is_handover { "Hand over" } else { "Bring in" }}
      revision={board.offers_revision}
      on.close={@is_asking = false}
      on.give={await look.decide_on_all(seen => {
        await Server.decisions.bring_in(board.id, entry.id, standby.lecturer_id, seen, value)
      })}
    >
      children()
      <p class="effect">
        if @is_handover {
          moved = prospects.relying_on(board, entry.id).filter(other => other.status is :adopted)
          "{entry.lecturer()} will be released, and {standby.lecturer} will be bound to these words at once, under the next adoption number."
          if not moved.is_empty() {
            " {wording.titles(moved)} will stay adopted, and take that number too."
          }
        } else {
          if entry.offer is some(offer) { "{offer.lecturer}'s offer will end. " }
          "These words will become {standby.lecturer}'s offer, which binds nobody until it's adopted."
        }
      </p>
    </ReasonDialog>
  }
}

// This closes itself once its decision is saved, since the duty may by then have another offer for
// the same button. `revision` is the term's `offers_revision`.
view ReasonDialog(
  heading: Str,
  verb: Str,
  revision: Int,
  children: view(),
  on.give: Reason,
  on.close,
) {
  // The revision at a press that may or may not have been saved, as when the session ends first.
  var uncertain_at: Int? = none

  fn give(reason: Reason) {
    pressed_at = copy revision
    await on.give(reason) catch error {
      if error.kind is :uncertain { @uncertain_at = pressed_at }
      fail error
    }

    // This also closes one that the head has opened again while waiting.
    await on.close()
  }

  // Any decision raises the revision, so it's safe to try again only while that stays the same.
  task close_if_it_may_have_been_saved {
    run while @uncertain_at is some(pressed_at) and pressed_at != revision

    on.close()
  }

  <dialog.Dialog aria-label={heading} on.close={on.close()}>
    <form on.submit={await give(form)}>
      <h2>{heading}</h2>
      children()
      <div>
        <label>
          "A reason, which everyone can read" <textarea name="reason" required autofocus></textarea>
        </label>
      </div>
      <footer>
        <button type="button" on.click={on.close()}>"Cancel"</button>
        <button class="danger">{verb}</button>
      </footer>
    </form>
  </dialog.Dialog>
}
