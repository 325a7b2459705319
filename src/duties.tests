import server/scenarios
import ./account { joined }
import ./faculty { autumn, ethics, logic }
import ./main { play }
import ./people { invited }
import ./terms

with scenarios

test "two duties in a term can't have the same title" {
  play(() => {
    term = autumn()
    twin = Duty { title: "logic ", hours: 5 }
    renaming = Server.duties.change(term.id, ethics, Edit.of(term.entry(ethics).duty, twin))
    expect term.head.send(Server.duties.add(term.id, twin)) fails e
      and e.message == "This term already has a duty with that title."
    expect term.head.send(renaming) fails e and e.message.contains("already has a duty")
    _ = term.head.send(Server.duties.change(term.id, logic, Edit.of(term.entry(logic).duty, twin)))
  })
}

test "only the head adds, changes or removes a duty" {
  play(() => {
    term = autumn()
    (listed, other) = (term.entry(logic).duty, Duty { title: "Tea", hours: 1 })
    for person in [joined("ann"), invited("clerk", :office).0] {
      expect person.send(Server.duties.add(term.id, other)) fails e and e.kind is :forbidden
      expect person.send(Server.duties.change(term.id, logic, Edit.of(listed, other))) fails e
        and e.kind is :forbidden
      expect person.send(Server.duties.remove(term.id, logic, Seen.of(listed))) fails e
        and e.message == "Only the head of department can do that."
    }
  })
}

test "a duty that has changed isn't removed unseen, and its id isn't used again" {
  play(() => {
    term = autumn()
    (was, now) = (term.entry(logic).duty, Duty { title: "Logic", hours: 99 })
    _ = term.head.send(Server.duties.change(term.id, logic, Edit.of(was, now)))
    expect term.head.send(Server.duties.remove(term.id, logic, Seen.of(was))) fails e
      and e.code == "changed_elsewhere"
    term.head.send(Server.duties.remove(term.id, logic, Seen.of(now)))
    expect term.head.send(Server.duties.add(term.id, now)) == 6
    expect term.board().entries.map(entry => entry.id) == [2, 3, 4, 6, 5]
  })
}

test "a closed term's duties don't change until it's reopened" {
  play(() => {
    term = autumn()
    adding = Server.duties.add(term.id, Duty { title: "Tea", hours: 1 })
    term.head.send(Server.terms.set_closed(term.id, true))
    expect term.head.send(adding) fails e and e.message.contains("has been closed")
    term.head.send(Server.terms.set_closed(term.id, false))
    _ = term.head.send(adding)
  })
}
