// A small faculty for the scenes to share.
import server/scenarios { TestClient }
import ../share/board { Board, Entry }
import ../share/duty { Duty }
import ../share/settling { DutyId }
import ./account { signed_in }
import ./terms
import ./duties
import ./boards

// The duties that `autumn` lists, by id.
pub const logic = 1
pub const ethics = 2
pub const exams = 3
pub const metaphysics = 4
pub const theses = 5

pub data TestTerm { id: Text, head: TestClient }

// Starts a term with five duties. No two sets of them have the same number of hours.
pub fn autumn() -> TestTerm {
  head = signed_in("admin")
  id = head.send(Server.terms.start("Autumn"))
  for duty in [
    Duty { title: "Logic", hours: 10 },
    Duty { title: "Ethics", hours: 20 },
    Duty { title: "Exams", kind: :committee, hours: 40 },
    Duty { title: "Metaphysics", hours: 80 },
    Duty { title: "Theses", kind: :supervision, hours: 160 },
  ] {
    _ = head.send(Server.duties.add(id, duty))
  }

  TestTerm { id, head }
}

pub fn TestTerm.board(self) -> Board { @head.send(Server.boards.of_term(@id)) }

pub fn TestTerm.entry(self, duty: DutyId) -> Entry { @board().find(duty) else panic("it's listed") }
