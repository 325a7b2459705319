import test_tabs { css }
import server/scenarios { anonymous, kill, start }
import ../share/board { Entry }
import ../share/duty { Duty }
import ./account { joined }
import ./faculty { ethics, exams, library, logic, on_condition, spring }
import ./main { play }
import ./people { invited }
import ./duties
import ./screens { history_page }
import ./terms

with scenarios

test "a standby covers nothing, and changes no status or round" {
  play(() => {
    (term, cy) = (spring(), joined("Cy"))
    term.offer(joined("Ann"), logic, [library])
    term.offer(joined("Bo"), ethics, [logic])
    earlier = term.board().entries
    term.stand_by(cy, logic, [], note: "Mornings")
    expect term.entry(logic).standbys.map(it => copy it.pledge) == [Pledge { note: "Mornings" }]
    expect term.board().entries.map(entry => Entry { ..entry, standbys: [] }) == earlier
    expect term.head.send(term.adopting()) fails e and e.message.contains("nothing to adopt")
  })
}

test "a lecturer stands by once, and only behind someone else's offer, adopted or not" {
  play(() => {
    (term, ann, cy) = (spring(), joined("Ann"), joined("Cy"))
    term.offer(ann, logic, [])
    if each(false, true) { term.adopt() }
    term.stand_by(cy, logic, [library])
    term.stand_by(term.head, logic, [])

    call = term.standing_by(logic, [])
    expect ann.send(call) fails e and e.message.contains("has your own offer")
    expect cy.send(call) fails e and e.message == "You're already standing by for this duty."
    expect invited("clerk", :office).0.send(call) fails e and e.kind is :forbidden
    expect anonymous().send(call) fails e and e.kind is :signed_out
    expect joined("Di").send(term.standing_by(exams, [])) fails e
      and e.message.contains("has no offer")
    expect term.standing_by_for(logic) == ["Cy", "Head of department"]
  })
}

test "a standby has an offer's checks" {
  play(() => {
    (term, cy) = (spring(), joined("Cy"))
    term.offer(joined("Ann"), logic, [])
    for (call, refusal) in [
      (term.standing_by(99, []), "That duty has been removed."),
      (term.standing_by(logic, [logic]), "can't depend on"),
      (term.standing_by(logic, [99]), "has been removed"),
    ] {
      expect cy.send(call) fails e and e.message.contains(refusal)
    }

    (late, listed) = (term.standing_by(logic, [exams]), term.entry(exams).duty)
    longer = Edit.of(listed, Duty { ..listed, hours: 500 })
    _ = term.head.send(Server.duties.change(term.id, exams, longer))
    expect cy.send(late) fails e and e.message.contains("The head has edited a duty")
  })
}

test "a duty can't be edited or removed while a standby takes it or names it" {
  play(() => {
    (term, ann, id) = (spring(), joined("Ann"), each(logic, library))
    term.offer(ann, logic, [])
    term.stand_by(joined("Cy"), logic, [library])
    ann.send(term.withdrawing(logic))
    listed = term.entry(id).duty
    editing = Server.duties.change(term.id, id, Edit.of(listed, Duty { ..listed, hours: 500 }))
    expect term.head.send(editing) fails e and e.message.contains("A standby takes or names")
    expect term.head.send(Server.duties.remove(term.id, id, Seen.of(listed))) fails e
      and e.message.contains("A standby takes or names")
  })
}

test "standbys outlast the offer, in order, and an ordinary offer ends only its lecturer's own" {
  play(() => {
    (term, ann, di) = (spring(), joined("Ann"), joined("Di"))
    for duty in [logic, ethics] { term.offer(ann, duty, []) }
    term.stand_by(di, ethics, [])
    for lecturer in [copy di, joined("Cy"), joined("Bo"), copy term.head] {
      term.stand_by(lecturer, logic, [])
    }

    match each(0..3) {
      0 => ann.send(term.withdrawing(logic))
      1 => term.head.send(term.declining(logic))
      else => {
        term.adopt()
        term.head.send(term.releasing(logic))
      }
    }

    expect term.entry(logic).status is :vacant and term.entry(logic).standbys.size == 4
    lines = term.history().size
    term.offer(di, logic, [exams])
    kill()
    start([])
    expect term.entry(logic).offer?.pledge == on_condition([exams])
    expect term.standing_by_for(logic) == ["Cy", "Bo", "Head of department"]
    expect term.standing_by_for(ethics) == ["Di"] and term.history().size == lines + 1
  })
}

test "a standby's lecturer changes or withdraws it, the head declines it, and the history says so"
    with test_tabs {
  play(() => {
    (term, bo, cy) = (spring(), joined("Bo"), joined("Cy"))
    term.offer(joined("Ann"), logic, [])
    for lecturer in [copy cy, copy bo, joined("Di")] { term.stand_by(lecturer, logic, []) }
    expect cy.send(term.changing_standby(logic, "Cy", on_condition([each(logic, 99)]))) fails e
      and e.kind is :invalid
    _ = cy.send(term.changing_standby(logic, "Cy", on_condition([exams])))
    expect term.standing_by_for(logic) == ["Cy", "Bo", "Di"]
    cy.send(term.withdrawing_standby(logic, "Cy"))
    expect term.standing_by_for(logic) == ["Bo", "Di"]
    term.head.send(term.declining_standby(logic, "Di"))
    expect term.standing_by_for(logic) == ["Bo"]

    _ = cy.send(Server.account.rename(Edit.of("Cy", "Cyril")))
    tab = history_page(term, bo)
    expect tab.texts(css(".headline")) == [
      "Head of department declined Di's standby for Logic.",
      "Cyril withdrew their standby for Logic.",
      "Cyril now stands by for Logic, if Exams is covered.",
      "Di stood by for Logic, with no conditions.",
      "Bo stood by for Logic, with no conditions.",
      "Cyril stood by for Logic, with no conditions.",
      "Ann offered to take Logic, with no conditions.",
    ]
    expect tab.texts(css("blockquote")) == ["You have enough."]
  })
}

test "nobody changes or withdraws a colleague's standby, and the office only withdraws its own" {
  play(() => {
    (term, ann, (cy, cy_id)) = (spring(), joined("Ann"), invited("Cy"))
    term.offer(ann, logic, [])
    term.stand_by(cy, logic, [library])
    (change, withdrawal) =
      (term.changing_standby(logic, "Cy", Pledge {}), term.withdrawing_standby(logic, "Cy"))
    for other in [copy ann, joined("Di"), copy term.head] {
      expect other.send(change) fails e and e.message.contains("You aren't standing by")
      expect other.send(withdrawal) fails e and e.message.contains("You aren't standing by")
    }

    expect ann.send(term.declining_standby(logic, "Cy")) fails e and e.kind is :forbidden
    term.set_role(cy_id, :office)
    expect cy.send(change) fails e and e.kind is :forbidden
    cy.send(withdrawal)
    expect term.entry(logic).standbys.is_empty()
  })
}

test "each change to a standby adds a line and makes a look stale, unless the term is closed" {
  play(() => {
    (term, cy, di) = (spring(), joined("Cy"), joined("Di"))
    term.offer(joined("Ann"), logic, [])
    term.stand_by(cy, logic, [library])
    (as_seen, lines, action) = (term.adopting(), term.history().size, each(0..4))

    // This changes nothing.
    _ = cy.send(term.changing_standby(logic, "Cy", on_condition([library])))
    for is_closed in [true, false] {
      term.head.send(Server.terms.set_closed(term.id, is_closed))
      reply = match action {
        0 => di.post_call(term.standing_by(logic, []))
        1 => cy.post_call(term.changing_standby(logic, "Cy", Pledge { note: "Mornings" }))
        2 => cy.post_call(term.withdrawing_standby(logic, "Cy"))
        else => term.head.post_call(term.declining_standby(logic, "Cy"))
      }

      expect reply.contains("has been closed") == is_closed
      expect term.history().size == if is_closed { lines } else { lines + 1 }
    }

    expect term.head.send(as_seen) fails e and e.message.contains("has changed since you looked")
  })
}

test "a standby isn't changed, withdrawn or declined from a screen that's behind" {
  play(() => {
    (term, cy) = (spring(), joined("Cy"))
    term.offer(joined("Ann"), logic, [])
    term.stand_by(cy, logic, [])
    change = term.changing_standby(logic, "Cy", on_condition([exams]))
    (withdrawal, refusal) =
      (term.withdrawing_standby(logic, "Cy"), term.declining_standby(logic, "Cy"))
    _ = cy.send(term.changing_standby(logic, "Cy", on_condition([library])))
    expect cy.send(change) fails e and e.code == "changed_elsewhere"
    expect cy.send(withdrawal) fails e and e.code == "changed_elsewhere"
    expect term.head.send(refusal) fails e and e.code == "changed_elsewhere"
  })
}
