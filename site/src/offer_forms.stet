// Making an offer or a standby and changing one, with a forecast that follows what's chosen. The
// form keeps a draft, since the page wouldn't keep the conditions that have been picked by itself.
import calls
import drafts
import editing { Draft }
import text_search
import unicode
import widgets/combobox
import ../../share/absence { Marks }
import ../../share/board { Board, Entry }
import ../../share/duty { Pledge }
import ../../share/prospects
import ../../share/settling { DutyId }
import ../../share/wording
import ../../src/offers
import ../../src/standbys
import ./forecast_notes { ForecastNote, Purpose, StandbyNote }
import ./looks { looking_at }
import ./parts { StatusBadge, duty_link }

// People's browsers keep their drafts under these names, so renaming one would strand those.
pub table Job    | purpose: Purpose | draft_name: Str     | button: Str {
  make_offer     | :offer           | "new offer"         | "Make this offer"
  make_standby   | :standby         | "new standby"       | "Stand by"
  change_offer   | :offer           | "change of offer"   | "Save"
  change_standby | :standby         | "change of standby" | "Save"
}

pub fn has_draft(job: Job) -> Bool { drafts.exists(job.draft_name) }

// `saved` has the words that are being changed, if there are any. A vacant duty always shows its
// form for an offer, so that one has no Cancel, and needs no `on.close`. `children` is a hint.
pub view PledgeForm(
  look: looking_at,
  board: Board,
  marks: Marks,
  entry: Entry,
  job: Job,
  saved: Pledge = Pledge {},
  children: view(),
  on.close,
) {
  var draft = Draft.of(saved)
  var search = ""

  <form
    class="card"
    edits={edit @draft}
    key={entry.id}
    on.submit={
      check_nothing_is_unpicked(@search)
      save = await look.begin_save()
      seen = look.check(:all_duties, board.duties_revision)
      is_change = job is :make_offer | :make_standby or @draft.value() != saved

      // Stet warns that a save may be unfinished if a reload cuts it off and a handler could have
      // followed. So `on.close` is only in the arms that need it.
      match job {
        // allow(unchecked-edit): This replaces nothing, since the server refuses a second offer.
        :make_offer => await Server.offers.make(board.id, entry.id, seen, form)
        :make_standby => {
          // allow(unchecked-edit): It refuses a second standby from one lecturer too.
          await Server.standbys.make(board.id, entry.id, seen, form)
          on.close()
        }
        :change_offer => {
          _ = await Server.offers.change(board.id, entry.id, seen, form)
          on.close()
        }
        :change_standby => {
          _ = await Server.standbys.change(board.id, entry.id, seen, form)
          on.close()
        }
      } catch error {
        fail await look.refused(:all_duties, error)
      }

      if is_change { await look.saved(save) }
    }
  >
    <PledgeFields
      board={board}
      marks={marks}
      entry={entry}
      draft={edit @draft}
      search={edit @search}
      purpose={job.purpose}
    />
    <drafts.Autosave name={job.draft_name}/>
    <footer>
      children()
      if job is not :make_offer {
        <button
          type="button"
          on.click={
            form.reset()
            on.close()
          }
        >
          "Cancel"
        </button>
      }
      <button class="primary">{job.button}</button>
    </footer>
  </form>
}

// Without this, someone who typed a title and pressed the button would offer with no conditions.
fn check_nothing_is_unpicked(search: Str) {
  if not search.is_blank() {
    fail calls.invalid("Pick that duty from the list, or clear what you've typed.")
  }
}

view PledgeFields(
  board: Board,
  marks: Marks,
  entry: Entry,
  edit draft: Draft<Pledge>,
  edit search: Text,
  purpose: Purpose,
) {
  live named = (@draft.conditions.value() else Set()).keys()
  live forecast = prospects.if_offered(board, entry.id, @named)
  live by_title = Map.of(board.entries, other => (unicode.name_key(other.duty.title), other.id))
  live whole_match = @by_title.get(unicode.name_key(@search))

  // Enter picks the first, so a duty whose whole title was typed goes ahead of the other matches.
  live matches = board.entries
    .filter(other => other.id != entry.id)
    .filter(other => other.id == @whole_match or text_search.contains(other.duty.title, @search))
    .sorted_by(other => other.id != @whole_match)

  <p class="pledge">
    "I'll take {entry.duty.title}, {wording.proviso(@named.map(id => title_of(board, id)))}."
  </p>
  match purpose {
    :offer => <ForecastNote forecast={@forecast} purpose={:offer}/>
    :standby => <StandbyNote board={board} marks={marks} entry={entry} forecast={@forecast}/>
  }

  // A handover's forecast already names the leavers.
  if entry.status != :adopted {
    <RelianceWarning board={board} marks={marks} relied_on={@forecast.relied_on} purpose={purpose}/>
  }
  <div class="stack tight">
    <label for="{purpose.id_prefix}conditions">"Only if these duties are covered"</label>
    <combobox.MultiSelect
      id="{purpose.id_prefix}conditions"
      placeholder="Search the duties"
      chosen={@named.map(id => option_for(board, id))}
      options={@matches.map(other => option_for(board, other.id))}
      on.search={@search = value}
      on.change={@draft.conditions.set(Set.of(value.map(option => id_of(option))))}
    >
      view row(option) {
        <span class="option">
          {option.label}
          if board.find(id_of(option)) is some(other) { <StatusBadge status={other.status}/> }
        </span>
      }
    </combobox.MultiSelect>
  </div>
  <label>"A note for colleagues" <textarea value={edit @draft.note}></textarea></label>
}

// A duty may be removed while it's chosen. It stays in sight, and the server refuses the offer.
fn title_of(board: Board, id: DutyId) -> Text { board.find(id)?.duty.title else "a removed duty" }

fn option_for(board: Board, id: DutyId) -> combobox.Option {
  combobox.Option { value: "{id}", label: title_of(board, id) }
}

fn id_of(option: combobox.Option) -> DutyId {
  option.value.to_int() else panic("option_for made it from a number")
}

view RelianceWarning(board: Board, marks: Marks, relied_on: [Entry], purpose: Purpose) {
  live marked = relied_on.filter(entry => marks.has(entry.id))

  if not @marked.is_empty() {
    <div id="{purpose.id_prefix}reliance" role="alert" class="alert danger stack tight">
      for entry in @marked {
        <p>
          "This {purpose.name} would rely on {entry.lecturer()}'s offer for "
          <a href={duty_link(board, entry)}>{entry.duty.title}</a>
          ", but {marks[entry.id].reason(entry.lecturer())}."
        </p>
      }
    </div>
  }
}
