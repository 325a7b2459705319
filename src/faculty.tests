// A small faculty for the scenes to share.
import calls { Edit, ExportCall, Seen }
import server/scenarios { TestClient }
import ../share/board { Board, Entry, Offer, Status }
import ../share/duty { Duty, Pledge }
import ../share/settling { DutyId }
import ./account { joined, signed_in }
import ./terms
import ./duties
import ./boards
import ./offers
import ./decisions
import ./history { Line }
import ./people
import ./standbys
import ./roles { Role }

// The sample terms all list their duties in this order, so an id always means the same duty.
pub const logic = 1
pub const ethics = 2
pub const exams = 3
pub const library = 4
pub const theses = 5

pub data TestTerm { id: Text, head: TestClient }

pub fn on_condition(conditions: [DutyId]) -> Pledge { Pledge { conditions: Set.of(conditions) } }

// ## Sample terms

// Has the first four duties, of ten hours each. The tickets' cases use this one.
pub fn spring() -> TestTerm {
  titles = ["Logic", "Ethics", "Exams", "Library"]
  start_term("Spring", titles.map(title => Duty { title, hours: 10 }))
}

// Has all five duties. No two sets of them have the same number of hours.
pub fn autumn(name: Str = "Autumn") -> TestTerm {
  start_term(name, [
    Duty { title: "Logic", hours: 10 },
    Duty { title: "Ethics", hours: 20 },
    Duty { title: "Exams", kind: :committee, hours: 40 },
    Duty { title: "Library", hours: 80 },
    Duty { title: "Theses", kind: :supervision, hours: 160 },
  ])
}

// An autumn in which Logic is adopted and Ethics stands. Exams waits for Library, which waits for
// Theses. This returns the term with Ann, who has Logic and Exams, and Bo, who has the others.
pub fn midterm() -> (TestTerm, TestClient, TestClient) {
  (term, ann, bo) = (autumn(), joined("ann"), joined("bo"))
  term.offer(ann, logic, [])
  term.adopt()
  term.offer(bo, ethics, [logic])
  term.offer(ann, exams, [logic, library])
  term.offer(bo, library, [theses])
  (term, ann, bo)
}

fn start_term(name: Str, listed: [Duty]) -> TestTerm {
  head = signed_in("admin")
  id = head.send(Server.terms.start(name))
  for duty in listed { _ = head.send(Server.duties.add(id, duty)) }
  TestTerm { id, head }
}

// ## Reading a term

pub fn TestTerm.board(self) -> Board { @head.send(Server.boards.of_term(@id)) }

pub fn TestTerm.entry(self, duty: DutyId) -> Entry { @board().entry(duty) }

pub fn TestTerm.ids_with(self, status: Status) -> List<DutyId> {
  @board().with_status(status).map(entry => entry.id).sorted()
}

// The names of the duty's standbys, in the board's order.
pub fn TestTerm.standing_by_for(self, duty: DutyId) -> List<Text> {
  @entry(duty).standbys.map(standby => copy standby.lecturer)
}

// Newest first.
pub fn TestTerm.history(self) -> List<Line> { @head.send(Server.history.of_term(@id)).lines }

// ## Changing one

pub fn TestTerm.offer(self, lecturer: TestClient, duty: DutyId, conditions: [DutyId]) {
  lecturer.send(@offering(duty, conditions))
}

pub fn TestTerm.stand_by(
  self,
  lecturer: TestClient,
  duty: DutyId,
  conditions: [DutyId],
  note: Str = "",
) {
  lecturer.send(@standing_by(duty, conditions, note: note))
}

pub fn TestTerm.bring_in(self, duty: DutyId, name: Str) { @head.send(@bringing_in(duty, name)) }

pub fn TestTerm.adopt(self, held_back: [DutyId] = []) {
  @head.send(@adopting(held_back: held_back))
}

pub fn TestTerm.set_disabled(self, member_id: Str, is_disabled: Bool) {
  @head.send(Server.people.set_disabled(member_id, is_disabled))
}

pub fn TestTerm.set_role(self, member_id: Str, role: Role) {
  @head.send(Server.people.set_role(member_id, role))
}

// ## The calls that a page would make if it were up to date

pub fn TestTerm.offering(self, duty: DutyId, conditions: [DutyId]) -> ExportCall<()> {
  Server.offers.make(@id, duty, Seen.of(@board().duties_revision), on_condition(conditions))
}

pub fn TestTerm.changing(self, duty: DutyId, conditions: [DutyId]) -> ExportCall<Pledge> {
  wording = Edit.of(@pledge_for(duty), on_condition(conditions))
  Server.offers.change(@id, duty, Seen.of(@board().duties_revision), wording)
}

pub fn TestTerm.changing_note(self, duty: DutyId, note: Str) -> ExportCall<Pledge> {
  wording = Edit.of(@pledge_for(duty), Pledge { ..@pledge_for(duty), note })
  Server.offers.change(@id, duty, Seen.of(@board().duties_revision), wording)
}

pub fn TestTerm.withdrawing(self, duty: DutyId) -> ExportCall<()> {
  Server.offers.withdraw(@id, duty, Seen.of(@pledge_for(duty)))
}

pub fn TestTerm.adopting(self, held_back: [DutyId] = []) -> ExportCall<()> {
  Server.decisions.adopt(@id, Seen.of(@board().offers_revision), Set.of(held_back))
}

pub fn TestTerm.declining(self, duty: DutyId) -> ExportCall<()> {
  offer = @entry(duty).offer else panic("it has an offer")
  Server.decisions.decline(@id, duty, Seen.of(offer), "We need you elsewhere.")
}

pub fn TestTerm.releasing(self, duty: DutyId) -> ExportCall<()> {
  Server.decisions.release(@id, duty, Seen.of(@board().offers_revision), "On leave.")
}

pub fn TestTerm.standing_by(
  self,
  duty: DutyId,
  conditions: [DutyId],
  note: Str = "",
) -> ExportCall<()> {
  pledge = Pledge { ..on_condition(conditions), note }
  Server.standbys.make(@id, duty, Seen.of(@board().duties_revision), pledge)
}

pub fn TestTerm.changing_standby(
  self,
  duty: DutyId,
  name: Str,
  pledge: Pledge,
) -> ExportCall<Pledge> {
  wording = Edit.of(@standby(duty, name).pledge, pledge)
  Server.standbys.change(@id, duty, Seen.of(@board().duties_revision), wording)
}

pub fn TestTerm.withdrawing_standby(self, duty: DutyId, name: Str) -> ExportCall<()> {
  Server.standbys.withdraw(@id, duty, Seen.of(@standby(duty, name).pledge))
}

pub fn TestTerm.declining_standby(self, duty: DutyId, name: Str) -> ExportCall<()> {
  Server.decisions.decline_standby(@id, duty, Seen.of(@standby(duty, name)), "You have enough.")
}

pub fn TestTerm.bringing_in(self, duty: DutyId, name: Str) -> ExportCall<()> {
  (lecturer_id, seen) = (@standby(duty, name).lecturer_id, Seen.of(@board().offers_revision))
  Server.decisions.bring_in(@id, duty, lecturer_id, seen, "It can't wait.")
}

fn TestTerm.standby(self, duty: DutyId, name: Str) -> Offer {
  @entry(duty).standbys.first_where(it => it.lecturer == name) else panic("they're standing by")
}

fn TestTerm.pledge_for(self, duty: DutyId) -> Pledge {
  @entry(duty).offer?.pledge else panic("it has an offer")
}

// ## A slow model of following conditions

// This tries every path. None needs more links than there are duties.
pub fn leads_to(board: Board, start: Entry, goal: Entry, links: Int = theses) -> Bool {
  start.id == goal.id
    or (links > 0 and board.entries.any(next => {
      start.names(next.id) and leads_to(board, next, goal, links - 1)
    }))
}
