import random
import sim
import tasks
import test_tabs { becomes_true, css, wait }
import server/scenarios
import ../share/duty { Duty }
import ./account { joined, signed_in }
import ./duties
import ./faculty {
  TestTerm, autumn, ethics, exams, leads_to, library, logic, midterm, spring, theses,
}
import ./main { play }
import ./people { invited }
import ./screens { adopt_in, board_page, duty_page, name_condition, outcome_page }
import ./terms

with scenarios

test "the head adopts what stands, and a later offer can rest on that" {
  play(() => {
    (term, ann, bo) = (autumn(), joined("ann"), joined("bo"))
    term.offer(ann, logic, [ethics])
    term.offer(bo, ethics, [logic])
    term.offer(bo, exams, [logic, theses])
    term.adopt()
    expect term.ids_with(:adopted) == [logic, ethics] and term.ids_with(:blocked) == [exams]

    term.offer(ann, theses, [ethics])
    term.adopt()
    expect [logic, ethics, exams, theses].map(id => term.entry(id).adopted_in else 0)
      == [1, 1, 2, 2]
    expect term.head.send(term.adopting()) fails e and e.message.contains("nothing to adopt")
  })
}

test "adoption is refused after any change to an offer, even one that's been undone" {
  play(() => {
    (term, ann, bo) = (autumn(), joined("ann"), joined("bo"))
    term.offer(ann, logic, [])
    term.offer(bo, exams, [theses])
    as_seen = term.adopting()
    match each(0..4) {
      0 => term.offer(bo, ethics, [library])
      1 => bo.send(term.withdrawing(exams))
      2 => _ = bo.send(term.changing(exams, [library]))
      else => {
        _ = ann.send(term.changing(logic, [exams]))
        _ = ann.send(term.changing(logic, []))
      }
    }

    expect term.head.send(as_seen) fails e and e.message.contains("has changed since you looked")
    expect term.ids_with(:adopted).is_empty()
  })
}

test "saving an offer as it was, or an offer in another term, doesn't stop an adoption" {
  play(() => {
    (term, ann) = (autumn(), joined("ann"))
    term.offer(ann, logic, [ethics, exams])
    for duty in [ethics, exams] { term.offer(ann, duty, []) }
    as_seen = term.adopting()
    _ = ann.send(term.changing(logic, [exams, ethics]))
    autumn(name: "Spring").offer(ann, logic, [])
    term.head.send(as_seen)
  })
}

// Each seed runs the tasks in another order, and the gate tries all 128.
test "when an adoption races a withdrawal, just one of them happens" (_seed: sim.Seed) {
  set_time_limit(5m)
  play(() => {
    (term, ann, bo) = (autumn(), joined("ann"), joined("bo"))
    term.offer(ann, logic, [ethics])
    term.offer(bo, ethics, [logic])
    (people, racing) = ([copy term.head, bo], [term.adopting(), term.withdrawing(ethics)])
    replies = simulate(only: [], () => tasks.map_index(2, i => people[i].post_call(racing[i])))
    worked = replies.map(reply => reply.status() < 300)
    expect worked[0] != worked[1]
    expect term.ids_with(if worked[0] { :adopted } else { :blocked }).has(logic)
    expect term.entry(ethics).status == if worked[0] { :adopted } else { :vacant }
  })
}

test "whatever races an adoption, it takes what the head saw or nothing" (_seed: sim.Seed) {
  set_time_limit(5m)
  play(() => {
    (term, ann, bo) = midterm()
    people = [copy term.head, copy term.head, ann, bo]

    // Ann's offer would let three more stand, and the release would block Ethics.
    racing = [
      term.adopting(),
      term.releasing(logic),
      term.offering(theses, []),
      term.withdrawing(ethics),
    ]
    replies = simulate(only: [], () => tasks.map_index(4, i => people[i].post_call(racing[i])))
    expect replies.all(reply => reply.status() < 500)
    [adopted, released, offered, withdrew] = replies.map(reply => reply.status() < 300) else never

    // Either decision has to come before every other change, and then stops the other.
    expect offered and withdrew != adopted and not (adopted and released)
    expected: List<DutyId> = if adopted { [logic, ethics] } else if released { [] } else { [logic] }
    expect term.ids_with(:adopted) == expected

    // The history had five lines, and has one more for each call that worked.
    lines = term.history().reversed()
    expect lines.size == 5 + replies.count(reply => reply.status() < 300)
    expect (lines[5].event is :adopted(_, _, _)) == adopted
    expect (lines[5].event is :released(_, _, _)) == released
  })
}

test "an adoption is saved whole and once, even if the server crashes or its disk fails" {
  play(() => {
    (term, ann) = (autumn(), joined("ann"))
    term.offer(ann, logic, [ethics])
    term.offer(ann, ethics, [logic])
    (head, call) = (term.head.with_header("idempotency-key", "adoption"), term.adopting())
    _ = simulate(() => head.post_call(call))
    head.send(call)
    expect term.entry(logic).adopted_in == 1 and term.entry(ethics).adopted_in == 1
  })
}

test "an adopted offer can't be changed, withdrawn or replaced" {
  play(() => {
    (term, ann) = (autumn(), joined("ann"))
    term.offer(ann, logic, [])
    term.adopt()
    expect ann.send(term.changing(logic, [exams])) fails e and e.message.contains("been adopted")
    expect ann.send(term.withdrawing(logic)) fails e and e.message.contains("been adopted")
    expect joined("bo").send(term.offering(logic, [])) fails e and e.kind is :invalid
  })
}

test "only the head adopts, and not in a closed term or for someone who has left" {
  play(() => {
    (term, (ann, ann_id)) = (autumn(), invited("ann"))
    term.offer(ann, logic, [])
    expect ann.send(term.adopting()) fails e and e.kind is :forbidden

    term.set_disabled(ann_id, true)
    expect term.head.send(term.adopting()) fails e
      and e.message.contains("ann's account is disabled")
    term.set_disabled(ann_id, false)

    term.head.send(Server.terms.set_closed(term.id, true))
    expect term.head.send(term.adopting()) fails e and e.message.contains("has been closed")
    expect term.ids_with(:adopted).is_empty()
  })
}

test "declining frees a duty, but only from the open offer that the head saw" {
  play(() => {
    (term, ann, bo) = (autumn(), joined("ann"), joined("bo"))
    term.offer(ann, logic, [theses])
    expect bo.send(term.declining(logic)) fails e and e.kind is :forbidden
    as_seen = term.declining(logic)
    _ = ann.send(term.changing(logic, []))
    expect term.head.send(as_seen) fails e and e.code == "changed_elsewhere"

    term.head.send(term.declining(logic))
    term.offer(bo, logic, [])
    term.adopt()
    expect term.head.send(term.declining(logic)) fails e and e.message.contains("been adopted")
  })
}

test "a release reopens all that relied on it, however indirectly, and nothing else" {
  play(() => {
    (term, ann, bo) = (autumn(), joined("ann"), joined("bo"))
    term.offer(ann, theses, [])
    term.offer(ann, logic, [ethics, theses])
    term.offer(bo, ethics, [logic])
    term.adopt()
    term.offer(bo, exams, [ethics])
    term.adopt()

    term.head.send(term.releasing(logic))
    expect term.ids_with(:adopted) == [theses] and term.ids_with(:blocked) == [ethics, exams]
    term.offer(bo, logic, [])
    term.adopt()
    expect term.entry(exams).adopted_in == 3 and term.entry(theses).adopted_in == 1
  })
}

test "only the head releases, only an adopted offer, and only from a screen that's up to date" {
  play(() => {
    (term, ann) = (autumn(), joined("ann"))
    term.offer(ann, logic, [])
    expect term.head.send(term.releasing(logic)) fails e
      and e.message.contains("hasn't been adopted")
    term.adopt()
    expect ann.send(term.releasing(logic)) fails e and e.kind is :forbidden

    as_seen = term.releasing(logic)
    term.offer(ann, exams, [logic])
    expect term.head.send(as_seen) fails e and e.code == "changed_elsewhere"
  })
}

// ## Through the page

test "everyone sees what survives and what blocked the rest, and the head adopts" with test_tabs {
  play(() => {
    (term, ann, _) = midterm()
    (head, anns) = (board_page(term, term.head), outcome_page(term, ann))
    expect anns.is_visible("1 offer can stand") and not anns.is_visible("Adopt what stands")
    expect anns.has_text(css(".verdict"), "That covers 20 hours.")
    expect anns.texts(css("#survivors li")) == ["Ethics bo, if Logic is covered"]
    blockers: List<Text> = [
      "Round 1",
      "Nobody has offered to take Theses.",
      "Round 2",
      "The offer for Library is blocked. That leads back to Theses.",
    ]
    expect anns.texts(css("#set-aside h3, #set-aside .reason")) == blockers
    expect anns.texts(css("#set-aside li > div > a")) == ["Library", "Exams"]

    head.click("What stands")
    head.click("Adopt what stands")
    expect head.is_visible("This binds the lecturers who offered to take Ethics.")
    head.click("Adopt")
    expect head.is_visible("You've adopted 1 offer.") and head.is_disabled("Adopt what stands")
    expect becomes_true(2s, () => anns.is_visible("Nothing is ready to adopt"))
    expect anns.texts(css("#set-aside h3, #set-aside .reason")) == blockers
  })
}

test "the screens say what README.md's example says that they do" with test_tabs {
  play(() => {
    head = signed_in("admin")
    term = TestTerm { id: head.send(Server.terms.start("Spring")), head }
    for title in ["Logic", "Ethics"] {
      _ = term.head.send(Server.duties.add(term.id, Duty { title, hours: 30 }))
    }

    ann = duty_page(term, joined("Ann"), logic)
    name_condition(ann, "Ethics")
    ann.click("Make this offer")
    expect ann.texts(css(".offer .note"))
      == ["Set aside in round 1. It can't stand until someone offers to take Ethics."]
    bo = duty_page(term, joined("Bo"), ethics)
    name_condition(bo, "Logic")
    expect bo.texts(css(".note")) == ["This offer would stand. It would unblock Logic."]
    bo.click("Make this offer")

    tab = outcome_page(term, term.head)
    expect tab.texts(css(".verdict hgroup > *")) == [
      "2 offers can stand together",
      "That covers 60 hours. Nobody is bound until the head adopts.",
    ]
    expect tab.texts(css("#survivors .badge")) == ["In a circle", "In a circle"]
    adopt_in(tab)
    expect tab.is_visible("You've adopted 2 offers.") and term.ids_with(:adopted) == [logic, ethics]
    tab.click("History")
    expect tab.texts(css(".headline"))[0] == "Head of department adopted 2 offers, in adoption 1."
  })
}

test "only the offers that form a circle are marked as in one" with test_tabs {
  play(() => {
    (term, ann, _) = midterm()
    term.offer(ann, theses, [library])
    tab = outcome_page(term, ann)
    expect tab.is_visible("4 offers can stand together")
    expect tab.texts(css("#survivors li:has(.badge) a")) == ["Library", "Theses"]
  })
}

test "the head is stopped if an offer changes as they decide, whether or not the page has heard"
    with test_tabs {
  play(() => {
    (term, ann, _) = midterm()
    tab = outcome_page(term, term.head)
    tab.click("Adopt what stands")
    if each(true, false) {
      term.offer(ann, theses, [])
      wait(2s)
      tab.click("Adopt")
    } else {
      tab.set_network(:late_request(2s))
      tab.click("Adopt")
      term.offer(ann, theses, [])
      tab.set_network(:ok)
    }

    wait(10s)
    expect tab.has_text(css("body"), "has changed since") and term.ids_with(:adopted) == [logic]
    expect tab.is_visible("4 offers can stand together")
    adopt_in(tab)
    expect term.ids_with(:adopted).size == 5
  })
}

test "a blocked condition leads back only to the duties that it needs" with test_tabs {
  play(() => {
    (term, ann, bo) = (spring(), joined("Ann"), joined("Bo"))
    term.offer(ann, logic, [ethics, library])
    term.offer(bo, ethics, [exams])
    tab = outcome_page(term, ann)
    unmet = "Nobody has offered to take Library. The offer for Ethics is blocked."
    expect tab.texts(css(".reason")).last() == "{unmet} That leads back to Exams."
    _ = bo.send(term.changing(ethics, [exams, library]))
    tab.reload()
    expect tab.texts(css(".reason")).last() == "{unmet} That leads back to Exams and Library."
  })
}

test "each reason links to just the vacant duties behind its blocked conditions" (seed: sim.Seed)
    with test_tabs {
  set_time_limit(5m)
  play(() => {
    var rng = random.new(seed)
    term = autumn()
    for duty in [logic, ethics, exams] {
      var conditions = List<DutyId>()
      for _ in 0..3 { conditions.push(1 + rng.below(theses)) }
      term.offer(term.head, duty, conditions.filter(named => named != duty))
    }

    (board, tab) = (term.board(), outcome_page(term, term.head))
    for entry in board.with_status(:blocked) {
      blocked = board.with_status(:blocked).filter(named => entry.names(named.id))
      behind =
        board.with_status(:vacant).filter(it => blocked.any(named => leads_to(board, named, it)))
      links = css("#set-aside div > a[href$='/{entry.id}'] ~ .reason a")
      expect tab.texts(links) == behind.map(it => Text(it.duty.title))
    }
  })
}
