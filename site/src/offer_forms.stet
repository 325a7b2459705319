// Making an offer or a standby and changing one, with a forecast that follows what's chosen. Each
// form keeps a draft, since the page wouldn't keep the conditions that have been picked by itself.
import calls
import drafts
import editing { Draft }
import text_search
import unicode
import widgets/combobox
import ../../share/absence { Marks }
import ../../share/board { Board, Entry }
import ../../share/duty { Pledge }
import ../../share/prospects
import ../../share/settling { DutyId }
import ../../share/wording
import ../../src/offers
import ../../src/standbys
import ./forecast_notes { ForecastNote, Purpose, StandbyNote }
import ./looks { looking_at }
import ./parts { StatusBadge, duty_link }

pub view NewOfferForm(
  look: looking_at,
  board: Board,
  marks: Marks,
  entry: Entry,
  is_standing_by: Bool,
) {
  var draft = Draft.of(Pledge {})
  var search = ""

  <form
    class="card"
    edits={edit @draft}
    key={entry.id}
    on.submit={
      check_nothing_is_unpicked(@search)
      save = await look.begin_save()
      seen = look.check(:all_duties, board.duties_revision)
      await Server.offers.make(board.id, entry.id, seen, form) catch error {
        fail await look.refused(:all_duties, error)
      }

      await look.saved(save)
    }
  >
    <PledgeFields
      board={board}
      marks={marks}
      entry={entry}
      draft={edit @draft}
      search={edit @search}
      purpose={:offer}
    />
    <drafts.Autosave name="new offer"/>
    <footer>
      <small class="hint">
        if is_standing_by { "This ends your standby. " }
        "You can change or withdraw it until the head adopts it."
      </small>
      <button class="primary">"Make this offer"</button>
    </footer>
  </form>
}

pub const standby_draft = "new standby"

pub view NewStandbyForm(look: looking_at, board: Board, marks: Marks, entry: Entry, on.close) {
  var draft = Draft.of(Pledge {})
  var search = ""

  <form
    class="card"
    edits={edit @draft}
    key={entry.id}
    on.submit={
      check_nothing_is_unpicked(@search)
      save = await look.begin_save()
      seen = look.check(:all_duties, board.duties_revision)
      await Server.standbys.make(board.id, entry.id, seen, form) catch error {
        fail await look.refused(:all_duties, error)
      }

      on.close()
      await look.saved(save)
    }
  >
    <PledgeFields
      board={board}
      marks={marks}
      entry={entry}
      draft={edit @draft}
      search={edit @search}
      purpose={:standby}
    />
    <drafts.Autosave name={standby_draft}/>
    <footer>
      <small class="hint">
        "You can change or withdraw it until the head brings it in."
        " If the duty is adopted by then, that binds you at once."
      </small>
      <button
        type="button"
        on.click={
          form.reset()
          on.close()
        }
      >
        "Cancel"
      </button>
      <button class="primary">"Stand by"</button>
    </footer>
  </form>
}

pub fn change_draft(purpose: Purpose) -> Text { "change of {purpose.name}" }

pub view ChangeForm(
  look: looking_at,
  board: Board,
  marks: Marks,
  entry: Entry,
  pledge: Pledge,
  purpose: Purpose,
  on.close,
) {
  var draft = Draft.of(pledge)
  var search = ""

  <form
    class="card"
    edits={edit @draft}
    key={entry.id}
    on.submit={
      check_nothing_is_unpicked(@search)
      save = await look.begin_save()
      seen = look.check(:all_duties, board.duties_revision)
      is_change = @draft.value() != pledge
      match purpose {
        :offer => await Server.offers.change(board.id, entry.id, seen, form)
        :standby => await Server.standbys.change(board.id, entry.id, seen, form)
      } catch error {
        fail await look.refused(:all_duties, error)
      }

      on.close()
      if is_change { await look.saved(save) }
    }
  >
    <PledgeFields
      board={board}
      marks={marks}
      entry={entry}
      draft={edit @draft}
      search={edit @search}
      purpose={purpose}
    />
    <drafts.Autosave name={change_draft(purpose)}/>
    <footer>
      <button
        type="button"
        on.click={
          form.reset()
          on.close()
        }
      >
        "Cancel"
      </button>
      <button class="primary">"Save"</button>
    </footer>
  </form>
}

// Without this, someone who typed a title and pressed the button would offer with no conditions.
fn check_nothing_is_unpicked(search: Str) {
  if not search.is_blank() {
    fail calls.invalid("Pick that duty from the list, or clear what you've typed.")
  }
}

view PledgeFields(
  board: Board,
  marks: Marks,
  entry: Entry,
  edit draft: Draft<Pledge>,
  edit search: Text,
  purpose: Purpose,
) {
  live named = (@draft.conditions.value() else Set()).keys()
  live forecast = prospects.if_offered(board, entry.id, @named)
  live by_title = Map.of(board.entries, other => (unicode.name_key(other.duty.title), other.id))
  live whole_match = @by_title.get(unicode.name_key(@search))

  // Enter picks the first, so a duty whose whole title was typed goes ahead of the other matches.
  live matches = board.entries
    .filter(other => other.id != entry.id)
    .filter(other => other.id == @whole_match or text_search.contains(other.duty.title, @search))
    .sorted_by(other => other.id != @whole_match)

  <p class="pledge">
    "I'll take {entry.duty.title}, {wording.proviso(@named.map(id => title_of(board, id)))}."
  </p>
  match purpose {
    :offer => <ForecastNote forecast={@forecast} purpose={:offer}/>
    :standby => <StandbyNote board={board} marks={marks} entry={entry} forecast={@forecast}/>
  }

  // A handover's forecast already names the leavers.
  if entry.status != :adopted {
    <RelianceWarning board={board} marks={marks} relied_on={@forecast.relied_on} purpose={purpose}/>
  }
  <div class="stack tight">
    <label for="{purpose.id_prefix}conditions">"Only if these duties are covered"</label>
    <combobox.MultiSelect
      id="{purpose.id_prefix}conditions"
      placeholder="Search the duties"
      chosen={@named.map(id => option_for(board, id))}
      options={@matches.map(other => option_for(board, other.id))}
      on.search={@search = value}
      on.change={@draft.conditions.set(Set.of(value.map(option => id_of(option))))}
    >
      view row(option) {
        <span class="option">
          {option.label}
          if board.find(id_of(option)) is some(other) { <StatusBadge status={other.status}/> }
        </span>
      }
    </combobox.MultiSelect>
  </div>
  <label>"A note for colleagues" <textarea value={edit @draft.note}></textarea></label>
}

// A duty may be removed while it's chosen. It stays in sight, and the server refuses the offer.
fn title_of(board: Board, id: DutyId) -> Text { board.find(id)?.duty.title else "a removed duty" }

fn option_for(board: Board, id: DutyId) -> combobox.Option {
  combobox.Option { value: "{id}", label: title_of(board, id) }
}

fn id_of(option: combobox.Option) -> DutyId {
  option.value.to_int() else panic("option_for made it from a number")
}

view RelianceWarning(board: Board, marks: Marks, relied_on: [Entry], purpose: Purpose) {
  live marked = relied_on.filter(entry => marks.has(entry.id))

  if not @marked.is_empty() {
    <div id="{purpose.id_prefix}reliance" role="alert" class="alert danger stack tight">
      for entry in @marked {
        <p>
          "This {purpose.name} would rely on {entry.lecturer()}'s offer for "
          <a href={duty_link(board, entry)}>{entry.duty.title}</a>
          ", but {marks[entry.id].reason(entry.lecturer())}."
        </p>
      }
    </div>
  }
}
