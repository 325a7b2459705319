// A duty's standbys, how each would fare, and what the viewer may do about them.
import ../../share/absence { Absence, Absences, Marks, mark_on_standby }
import ../../share/board { Board, Entry, Offer }
import ../../share/prospects
import ../../src/account { Me }
import ./card_parts { Byline, WithdrawButton, Words }
import ./decision_dialogs { BringInButton, DeclineStandbyButton }
import ./forecast_notes { StandbyNote }
import ./looks { looking_at }
import ./offer_forms { PledgeForm, has_draft }

pub view StandbyList(
  look: looking_at,
  board: Board,
  marks: Marks,
  absences: Absences,
  entry: Entry,
  me: Me,
) {
  live may_stand_by = me.may.has(:offer)
    and not board.is_closed
    and entry.offer is some(offer)
    and offer.lecturer_id != me.id
    and not entry.has_standby_from(me.id)
  var is_writing = has_draft(:make_standby)

  if @may_stand_by or not entry.standbys.is_empty() {
    <section id="standbys" class="stack">
      <hgroup>
        <h2>"Standbys"</h2>
        <p>"A standby covers nothing until the head brings it in."</p>
      </hgroup>
      for standby in entry.standbys key standby.lecturer_id {
        <StandbyCard
          look={look}
          board={board}
          marks={marks}
          entry={entry}
          standby={standby}
          absence={mark_on_standby(board, absences, standby)}
          me={me}
        />
      }
      if @may_stand_by and @is_writing {
        <PledgeForm
          look={look}
          board={board}
          marks={marks}
          entry={entry}
          job={:make_standby}
          on.close={@is_writing = false}
        >
          <small class="hint">
            "You can change or withdraw it until the head brings it in."
            " If the duty is adopted by then, that binds you at once."
          </small>
        </PledgeForm>
      } else if @may_stand_by {
        <div><button on.click={@is_writing = true}>"Stand by for this duty"</button></div>
      }
    </section>
  }
}

view StandbyCard(
  look: looking_at,
  board: Board,
  marks: Marks,
  entry: Entry,
  standby: Offer,
  absence: Absence?,
  me: Me,
) {
  live is_mine = standby.lecturer_id == me.id
  live may_change = @is_mine and me.may.has(:offer) and not board.is_closed
  live forecast = prospects.if_offered(board, entry.id, standby.pledge.conditions.keys())
  live bar = absence.map(found => found.bar_to_standby(standby.lecturer))
  live is_barred = absence is not none
    or (entry.status is :adopted and not @forecast.against_handover(marks).is_empty())
  var is_changing = has_draft(:change_standby)

  if @is_changing and @may_change {
    <PledgeForm
      look={look}
      board={board}
      marks={marks}
      entry={entry}
      job={:change_standby}
      saved={standby.pledge}
      on.close={@is_changing = false}
    />
  } else {
    <div class="card stack standby">
      <Byline offer={standby} is_mine={@is_mine} absence={absence}/>
      <Words board={board} entry={entry} offer={standby}/>
      <StandbyNote board={board} marks={marks} entry={entry} forecast={@forecast} bar={@bar}/>
      if (@is_mine or me.may.has(:manage)) and not board.is_closed {
        <div class="row">
          if me.may.has(:manage) {
            <BringInButton
              look={look}
              board={board}
              entry={entry}
              standby={standby}
              is_barred={@is_barred}
            >
              <Words board={board} entry={entry} offer={standby}/>
              <StandbyNote
                board={board}
                marks={marks}
                entry={entry}
                forecast={@forecast}
                bar={@bar}
              />
            </BringInButton>
          }
          if @may_change {
            <button on.click={@is_changing = true}>"Change standby"</button>
          }
          if @is_mine {
            <WithdrawButton
              look={look}
              board={board}
              entry={entry}
              offer={standby}
              purpose={:standby}
            />
          } else {
            <DeclineStandbyButton look={look} board={board} entry={entry} standby={standby}/>
          }
        </div>
      }
    </div>
  }
}
