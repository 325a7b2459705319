// Titles and names that would look the same on the page.
import calls { Edit }
import server/scenarios
import ../share/duty { Duty }
import ./account { joined }
import ./faculty { autumn }
import ./main { play }
import ./duties
import ./terms

with scenarios

test "an extra space doesn't make a new name, title or term" {
  play(() => {
    (term, ann) = (autumn(name: "Autumn 2027"), joined("ann"))
    _ = term.head.send(Server.duties.add(term.id, Duty { title: "Modal Logic", hours: 10 }))
    match each(0..3) {
      0 => expect ann.send(Server.account.rename(Edit.of("ann", "Head  of department"))) fails e
        and e.message.contains("already has that name")
      1 => expect term.head.send(Server.duties.add(term.id, Duty {
        title: "Modal  Logic",
        hours: 99,
      })) fails e and e.message.contains("already has a duty")
      else => expect term.head.send(Server.terms.start("Autumn  2027")) fails e
        and e.message.contains("already a term")
    }
  })
}
