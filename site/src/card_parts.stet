// What an offer's card and a standby's card both have. In each, `offer` may be a standby.
import avatar { Avatar }
import calls
import widgets/dialog
import ../../share/absence { Absence }
import ../../share/board { Board, Entry, Offer }
import ../../share/prospects
import ../../share/wording
import ../../src/offers
import ../../src/standbys
import ./forecast_notes { Purpose }
import ./looks { looking_at }
import ./parts { AbsenceBadge }

pub view Byline(offer: Offer, is_mine: Bool, absence: Absence?) {
  <div class="row">
    <Avatar name={offer.lecturer}/>
    <strong>{offer.lecturer}</strong>
    if is_mine { <span class="badge">"You"</span> }
    <AbsenceBadge absence={absence}/>
  </div>
}

pub view Words(board: Board, entry: Entry, offer: Offer) {
  <p class="pledge">
    "I'll take {entry.duty.title}, {wording.proviso_of(board, entry.taken_by(offer))}."
  </p>
  if not offer.pledge.note.is_blank() { <p class="as-typed muted">{offer.pledge.note}</p> }
}

// `decision` refuses once if these words have changed, which only their own lecturer can do, from
// another tab. Stet's `deciding_on` is enough for that, and nothing that a colleague does counts.
// `look` refuses nothing here. It's only told of the save, since a head can withdraw too, and their
// next decision on this screen would take it for a colleague's change.
pub view WithdrawButton(
  look: looking_at,
  board: Board,
  entry: Entry,
  offer: Offer,
  purpose: Purpose,
) {
  live decision = calls.deciding_on(offer.pledge)

  action withdraw() {
    skip if running

    // A standby covers nothing, so nothing relies on one.
    lost: List<Entry> = if purpose is :offer { prospects.relying_on(board, entry.id) } else { [] }
    detail: Text = if lost.is_empty() { "" } else { "That would block {wording.titles(lost)}." }
    if await dialog.confirm(
      "Withdraw your {purpose.name}?",
      detail: detail,
      accept: "Withdraw",
      is_destructive: true,
    ) {
      save = await look.begin_save()
      match purpose {
        :offer => await Server.offers.withdraw(board.id, entry.id, @decision.seen)
        :standby => await Server.standbys.withdraw(board.id, entry.id, @decision.seen)
      }

      await look.saved(save)
    }
  }

  <button class="ghost" on.click={withdraw()}>"Withdraw {purpose.name}"</button>
}
