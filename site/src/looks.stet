// A screen redraws as colleagues make changes, so what it shows isn't always what has been read.
// `calls.deciding_on` won't do for a colleague's change. It takes whatever comes with a sign-in or
// a save for the person's own, and forgets a change after ten minutes.
import calls { CallError, Seen }
import runs { OnExit }
import ../../share/board { Board }
import ../../share/settling { DutyId }

// What a decision is about. The last three are on a duty's page.
pub type Subject = all_offers | all_duties | duty | offer | standby(lecturer_id: Text)

// Declare one for the whole screen, so that it outlasts any button or dialog. Each change to an
// offer, a standby or a listed duty that's made there has to go through it, or it's taken for a
// colleague's.
pub helper looking_at(board: Board, duty: DutyId? = none) {
  var latest = board
  var unseen = List<Subject>()  // What has changed, with no refusal since.
  var saves_on_their_way = 0

  // This runs for each board that's drawn, so even a change that's been undone counts.
  task note_changes {
    restart on board

    for subject in changed_subjects(@latest, board, duty) {
      if not @unseen.has(subject) { @unseen.push(subject) }
    }

    @latest = board
  }

  // Gives `send` the term's `offers_revision`, or refuses once if a colleague has raised it.
  pub fn decide_on_all(send: fn(Seen<Int>) fails CallError) {
    await until @saves_on_their_way == 0
    await decide(:all_offers, @latest.offers_revision, send)
  }

  // Gives `send` what's shown, or refuses once if a colleague has changed the subject.
  pub fn decide<T: Copy>(subject: Subject, shown: T, send: fn(Seen<T>) fails CallError) {
    await until @saves_on_their_way == 0
    start = starting_point()
    await send(check(subject, shown)) catch error { fail await refused(subject, error) }
    await count_as_own(start)
  }

  // The rest are the steps of `decide`, since a form's handler can't pass `form` to a closure.

  // Whatever the person does next waits until the result is dropped, so that it isn't refused on
  // account of this save.
  pub fn begin_save() -> Save {
    await until @saves_on_their_way == 0
    @saves_on_their_way += 1
    Save { start: starting_point(), end: on_exit(() => @saves_on_their_way -= 1) }
  }

  pub fn check<T: Copy>(subject: Subject, shown: T) -> Seen<T> {
    if @unseen.has(subject) {
      @unseen.retain(other => other != subject)
      fail changed_since_looking()
    }

    // allow(unchecked-edit): `unseen` has just been checked.
    Seen.of(shown)
  }

  // The server's refusal counts too, for a change that the page hadn't heard of.
  pub fn refused(subject: Subject, error: CallError) -> CallError {
    if error.code == stale_code {
      await next_draw()
      @unseen.retain(other => other != subject)
    }

    error
  }

  // Leave this out if the save changed nothing, or it could let off a colleague's change.
  pub fn saved(save: Save) { await count_as_own(save.start) }

  fn starting_point() -> Start { Start { changes: changes_so_far(@latest), unseen: @unseen } }

  // If more than one change has come meanwhile, there's no telling which is the person's own.
  fn count_as_own(start: Start) {
    await next_draw()  // The reply has brought a board.
    if changes_so_far(@latest) == start.changes + 1 { @unseen = start.unseen }
  }
}

type Start { changes: Int, unseen: List<Subject> }
pub type Save { start: Start, end: OnExit }

// Each change raises one revision by one.
fn changes_so_far(board: Board) -> Int { board.offers_revision + board.duties_revision }

fn changed_subjects(was: Board, now: Board, duty: DutyId?) -> List<Subject> {
  var found = List<Subject>()
  if now.offers_revision != was.offers_revision { found.push(:all_offers) }
  if now.duties_revision != was.duties_revision { found.push(:all_duties) }
  id = duty else return found
  (before, after) = (was.find(id) else return found, now.find(id) else return found)
  if after.duty != before.duty { found.push(:duty) }
  if after.offer != before.offer { found.push(:offer) }
  for standby in after.standbys {
    if not before.standbys.has(standby) { found.push(:standby(standby.lecturer_id)) }
  }

  found
}

const stale_code = "changed_elsewhere"

fn changed_since_looking() -> CallError {
  calls.invalid(
    "That wasn't saved, because this has changed since you opened it. Please check it and try again."
  ).with_code(stale_code)
}
