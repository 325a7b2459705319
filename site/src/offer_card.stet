// A duty's offer, how it's faring, and what the viewer may do about it.
import ../../share/absence { Absence, Absences, Marks, unmarked_standbys }
import ../../share/board { Board, Entry, Offer }
import ../../share/prospects
import ../../src/account { Me }
import ./card_parts { Byline, WithdrawButton, Words }
import ./decision_dialogs { DeclineButton, ReleaseButton }
import ./looks { looking_at }
import ./offer_forms { PledgeForm, has_draft }
import ./parts { DutyLinks }

pub view OfferCard(
  look: looking_at,
  board: Board,
  marks: Marks,
  absences: Absences,
  entry: Entry,
  offer: Offer,
  me: Me,
) {
  live is_mine = offer.lecturer_id == me.id
  live is_open = entry.status != :adopted and not board.is_closed
  live has_missed_change = has_draft(:change_standby) or (not @is_open and has_draft(:change_offer))
  var is_changing = has_draft(:change_offer)

  if @is_changing and @is_mine and @is_open and me.may.has(:offer) {
    <PledgeForm
      look={look}
      board={board}
      marks={marks}
      entry={entry}
      job={:change_offer}
      saved={offer.pledge}
      on.close={@is_changing = false}
    />
  } else {
    <div class="card stack offer">
      <Byline offer={offer} is_mine={@is_mine} absence={marks.get(entry.id)}/>
      <Words board={board} entry={entry} offer={offer}/>
      <Outlook board={board} entry={entry} absence={marks.get(entry.id)}/>
      if @is_mine and @has_missed_change {
        <p role="status">"This doesn't include the change that you had begun."</p>
      }
      if @is_mine and @is_open {
        <div class="row">
          if me.may.has(:offer) {
            <button on.click={@is_changing = true}>"Change offer"</button>
          }
          <WithdrawButton look={look} board={board} entry={entry} offer={offer} purpose={:offer}/>
        </div>
      } else if me.may.has(:manage) and not board.is_closed {
        <div class="row">
          if @is_open {
            <DeclineButton look={look} board={board} entry={entry} offer={offer}/>
          } else {
            <ReleaseButton
              look={look}
              board={board}
              entry={entry}
              standbys={unmarked_standbys(board, absences, entry)}
            />
          }
        </div>
      }
    </div>
  }
}

view Outlook(board: Board, entry: Entry, absence: Absence?) {
  <p class="note toned is-{entry.status.name}">
    if entry.adopted_in is some(number) {
      <strong>"Agreed in adoption {number}."</strong>
      " Only the head can release anyone from it."
    } else if entry.set_aside_in is some(round) {
      <strong>"Set aside in round {round}."</strong>
      " It can't stand until someone offers to take "
      <DutyLinks board={board} entries={prospects.missing_for(board, entry.id)}/>
      "."
    } else {
      <strong>"This offer stands."</strong>
      if absence is some(found) {
        " It can't be adopted, since {found.reason(entry.lecturer())}."
      } else {
        " It becomes binding when the head adopts it."
      }
    }
  </p>
}
