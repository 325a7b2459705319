import sim
import tasks
import server/scenarios { anonymous, kill, start }
import ../share/duty { Duty }
import ./account { joined }
import ./faculty { autumn, ethics, exams, library, logic, midterm, on_condition, theses }
import ./main { play }
import ./people { invited }
import ./duties
import ./terms

with scenarios

test "a circle stands once its last offer is made, and falls when one is withdrawn" {
  play(() => {
    (term, ann, bo, cy) = (autumn(), joined("ann"), joined("bo"), joined("cy"))
    term.offer(ann, logic, [ethics])
    term.offer(bo, ethics, [exams])
    expect term.ids_with(:blocked) == [logic, ethics]
    expect term.entry(ethics).set_aside_in == 1 and term.entry(logic).set_aside_in == 2

    term.offer(cy, exams, [logic])
    expect term.ids_with(:standing) == [logic, ethics, exams]
    ann.send(term.withdrawing(logic))
    expect term.ids_with(:blocked) == [ethics, exams]
    expect term.ids_with(:vacant) == [logic, library, theses]
  })
}

// Each seed runs the tasks in another order, and the gate tries all 128.
test "four lecturers race for one duty, and exactly one gets it" (_seed: sim.Seed) {
  set_time_limit(5m)
  play(() => {
    (term, names) = (autumn(), ["ann", "bo", "cy", "di"])
    lecturers = names.map(name => joined(name))
    call = term.offering(logic, [])
    replies = simulate(only: [], () => tasks.map_index(4, i => lecturers[i].post_call(call)))
    expect replies.count(reply => reply.status() == 200 or reply.status() == 204) == 1
    expect replies.count(reply => reply.contains("Someone has just made an offer")) == 3
    winner = replies.find_where(reply => reply.status() < 300) else never
    expect term.entry(logic).offer?.lecturer == names[winner]
  })
}

test "an offer names only other duties that are listed" {
  play(() => {
    (term, ann) = (autumn(), joined("ann"))
    expect ann.send(term.offering(99, [])) fails e and e.message == "That duty has been removed."
    expect ann.send(term.offering(logic, [logic])) fails e and e.message.contains("can't depend on")
    expect ann.send(term.offering(logic, [99])) fails e and e.message.contains("has been removed")
    term.offer(ann, logic, [])
    expect ann.send(term.changing(logic, [each(logic, 99)])) fails e and e.kind is :invalid
  })
}

test "nobody changes or withdraws a colleague's offer, and the office makes none" {
  play(() => {
    (term, clerk) = (autumn(), invited("clerk", :office).0)
    term.offer(joined("ann"), logic, [])
    for other in [joined("bo"), copy term.head] {
      expect other.send(term.changing(logic, [exams])) fails e
        and e.message == "That isn't your offer."
      expect other.send(term.withdrawing(logic)) fails e and e.message == "That isn't your offer."
    }

    expect clerk.send(term.offering(exams, [])) fails e and e.kind is :forbidden
    expect anonymous().send(term.offering(exams, [])) fails e and e.kind is :signed_out
  })
}

test "a duty can't be edited or removed while an offer takes it or names it" {
  play(() => {
    (term, ann, id) = (autumn(), joined("ann"), each(logic, ethics))
    term.offer(ann, logic, [ethics])
    listed = term.entry(id).duty
    editing = Server.duties.change(term.id, id, Edit.of(listed, Duty { ..listed, hours: 500 }))
    expect term.head.send(editing) fails e and e.message.contains("An offer takes or names")
    expect term.head.send(Server.duties.remove(term.id, id, Seen.of(listed))) fails e
      and e.message.contains("An offer takes or names")
    ann.send(term.withdrawing(logic))
    _ = term.head.send(editing)
  })
}

test "nobody takes a duty that has been edited since they read it" {
  play(() => {
    (term, ann) = (autumn(), joined("ann"))
    (late_offer, listed) = (term.offering(logic, []), term.entry(logic).duty)
    longer = Edit.of(listed, Duty { ..listed, hours: 500 })
    _ = term.head.send(Server.duties.change(term.id, logic, longer))
    expect ann.send(late_offer) fails e and e.message.contains("The head has edited a duty")
    term.offer(ann, logic, [])
  })
}

test "an offer that's sent again after a restart is saved once" {
  play(() => {
    (term, ann) = (autumn(), joined("ann").with_header("idempotency-key", "first-offer"))
    call = term.offering(logic, [exams])
    ann.send(call)
    kill()
    start([])
    ann.send(call)
    expect term.board().offers_revision == 1
    expect term.entry(logic).offer?.pledge == on_condition([exams])
  })
}

test "a closed term takes no offer, change, withdrawal or decision" {
  play(() => {
    (term, ann, _) = midterm()
    term.head.send(Server.terms.set_closed(term.id, true))
    expect ann.send(Server.terms.set_closed(term.id, false)) fails e and e.kind is :forbidden
    expect ann.send(term.changing(exams, [])) fails e and e.message.contains("has been closed")
    for call in [term.offering(theses, []), term.withdrawing(exams)] {
      expect ann.send(call) fails e and e.message.contains("has been closed")
    }

    for call in [term.declining(exams), term.releasing(logic)] {
      expect term.head.send(call) fails e and e.message.contains("has been closed")
    }
  })
}

test "an offer isn't changed or withdrawn from a screen that's behind" {
  play(() => {
    (term, ann, _) = midterm()
    (late_change, late_withdrawal) = (term.changing(exams, []), term.withdrawing(exams))
    _ = ann.send(term.changing(exams, [theses]))
    expect ann.send(late_change) fails e and e.code == "changed_elsewhere"
    expect ann.send(late_withdrawal) fails e and e.code == "changed_elsewhere"
    expect term.entry(exams).offer?.pledge == on_condition([theses])
  })
}
