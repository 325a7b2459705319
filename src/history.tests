import server/scenarios
import ./account { joined }
import ./faculty { autumn, ethics, exams, logic, theses }
import ./main { play }

with scenarios

test "an adoption's record keeps what blocked the rest, whatever happens later" {
  play(() => {
    (term, ann, bo) = (autumn(), joined("ann"), joined("bo"))
    term.offer(ann, logic, [])
    term.offer(bo, exams, [logic, theses])
    term.adopt()
    bo.send(term.withdrawing(exams))

    lines = ann.send(Server.history.of_term(term.id)).lines
    anns = Mention { duty: "Logic", lecturer: "ann", conditions: [], unmet: [] }
    bos = Mention {
      duty: "Exams",
      lecturer: "bo",
      conditions: ["Logic", "Theses"],
      unmet: ["Theses"],
    }

    expect lines.map(line => copy line.actor) == ["bo", "Head of department", "bo", "ann"]
    expect lines.map(line => copy line.event)
      == [:withdrew(bos), :adopted(1, [anns], [bos]), :offered(bos), :offered(anns)]
  })
}

test "the second page starts where the first ends, and other terms are left out" {
  play(() => {
    (term, ann) = (autumn(), joined("ann"))
    term.offer(ann, logic, [])
    autumn(name: "Spring").offer(ann, ethics, [])
    for turn in 0..41 {
      _ = ann.send(term.changing(logic, [if turn % 2 == 0 { exams } else { theses }]))
    }

    _ = ann.send(term.changing(logic, [exams]))  // This changes nothing, so it isn't recorded.

    first = ann.send(Server.history.of_term(term.id))
    second = ann.send(Server.history.of_term(term.id, first.next))
    expect first.lines.size == 40 and second.lines.size == 2 and second.next is none
    expect second.lines[1].event is :offered(_)
  })
}
