import calls { Edit }
import server/scenarios { anonymous, kill, start }
import ../share/board { Entry }
import ../share/duty { Duty }
import ./account { joined }
import ./faculty { ethics, exams, library, logic, on_condition, spring }
import ./main { play }
import ./people { invited }
import ./duties

with scenarios

test "a standby covers nothing, and changes no status or round" {
  play(() => {
    (term, cy) = (spring(), joined("Cy"))
    term.offer(joined("Ann"), logic, [library])
    term.offer(joined("Bo"), ethics, [logic])
    earlier = term.board().entries
    term.stand_by(cy, logic, [], note: "Mornings")
    expect term.entry(logic).standbys.map(it => copy it.pledge) == [Pledge { note: "Mornings" }]
    expect term.board().entries.map(entry => Entry { ..entry, standbys: [] }) == earlier
    expect term.head.send(term.adopting()) fails e and e.message.contains("nothing to adopt")
  })
}

test "a lecturer stands by once, and only behind someone else's offer, adopted or not" {
  play(() => {
    (term, ann, cy) = (spring(), joined("Ann"), joined("Cy"))
    term.offer(ann, logic, [])
    if each(false, true) { term.adopt() }
    term.stand_by(cy, logic, [library])
    term.stand_by(term.head, logic, [])

    call = term.standing_by(logic, [])
    expect ann.send(call) fails e and e.message.contains("has your own offer")
    expect cy.send(call) fails e and e.message == "You're already standing by for this duty."
    expect invited("clerk", :office).0.send(call) fails e and e.kind is :forbidden
    expect anonymous().send(call) fails e and e.kind is :signed_out
    expect joined("Di").send(term.standing_by(exams, [])) fails e
      and e.message.contains("has no offer")
    expect term.standing_by_for(logic) == ["Cy", "Head of department"]
  })
}

test "a standby has an offer's checks" {
  play(() => {
    (term, cy) = (spring(), joined("Cy"))
    term.offer(joined("Ann"), logic, [])
    for (call, refusal) in [
      (term.standing_by(99, []), "That duty has been removed."),
      (term.standing_by(logic, [logic]), "can't depend on"),
      (term.standing_by(logic, [99]), "has been removed"),
    ] {
      expect cy.send(call) fails e and e.message.contains(refusal)
    }

    (late, listed) = (term.standing_by(logic, [exams]), term.entry(exams).duty)
    longer = Edit.of(listed, Duty { ..listed, hours: 500 })
    _ = term.head.send(Server.duties.change(term.id, exams, longer))
    expect cy.send(late) fails e and e.message.contains("The head has edited a duty")
  })
}

test "a duty can't be edited or removed while a standby takes it or names it" {
  play(() => {
    (term, ann, id) = (spring(), joined("Ann"), each(logic, library))
    term.offer(ann, logic, [])
    term.stand_by(joined("Cy"), logic, [library])
    ann.send(term.withdrawing(logic))
    listed = term.entry(id).duty
    editing = Server.duties.change(term.id, id, Edit.of(listed, Duty { ..listed, hours: 500 }))
    expect term.head.send(editing) fails e and e.message.contains("A standby takes or names")
    expect term.head.send(Server.duties.remove(term.id, id, Seen.of(listed))) fails e
      and e.message.contains("A standby takes or names")
  })
}

test "standbys outlast the offer, in order, and an ordinary offer ends only its lecturer's own" {
  play(() => {
    (term, ann, di) = (spring(), joined("Ann"), joined("Di"))
    for duty in [logic, ethics] { term.offer(ann, duty, []) }
    term.stand_by(di, ethics, [])
    for lecturer in [copy di, joined("Cy"), joined("Bo"), copy term.head] {
      term.stand_by(lecturer, logic, [])
    }

    match each(0..3) {
      0 => ann.send(term.withdrawing(logic))
      1 => term.head.send(term.declining(logic))
      else => {
        term.adopt()
        term.head.send(term.releasing(logic))
      }
    }

    expect term.entry(logic).status is :vacant and term.entry(logic).standbys.size == 4
    lines = term.history().size
    term.offer(di, logic, [exams])
    kill()
    start([])
    expect term.entry(logic).offer?.pledge == on_condition([exams])
    expect term.standing_by_for(logic) == ["Cy", "Bo", "Head of department"]
    expect term.standing_by_for(ethics) == ["Di"] and term.history().size == lines + 1
  })
}
