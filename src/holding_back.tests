// Holding an offer back from an adoption.
import calls { Edit, Seen }
import sim
import tasks
import test_tabs { BrowserTab, css, wait }
import server/scenarios
import ../share/duty { Pledge }
import ../share/settling { DutyId }
import ./account { joined }
import ./earlier_releases { play_after, third_release }
import ./faculty { TestTerm, ethics, exams, library, logic, spring }
import ./main { play }
import ./people { invited }
import ./screens { adopt_in, board_page, has_alert, history_page, outcome_page }
import ./terms
import ./offers

with scenarios

// Gives the refusal's words, once it has checked that nothing has changed.
fn refusal_of(term: TestTerm, held_back: [DutyId]) -> Text {
  (board, lines) = (term.board(), term.history())
  reply = term.head.post_call(term.adopting(held_back: held_back))
  expect 400 <= reply.status() < 500 and term.board() == board and term.history() == lines
  reply.text_at("message")
}

test "an offer that's held back stays as it was, and has its own place in the adoption's line"
    with test_tabs {
  play(() => {
    (term, bo) = (spring(), joined("Bo"))
    term.offer(joined("Ann"), logic, [])
    term.offer(bo, ethics, [logic])
    term.offer(joined("Cy"), exams, [library])
    term.stand_by(joined("Di"), ethics, [])
    (held, lines) = (term.entry(ethics), term.history().size)

    // Exams is blocked and Library has no offer, so unticking those makes no difference.
    term.adopt(held_back: [ethics, exams, library])
    expect term.ids_with(:adopted) == [logic] and term.entry(ethics) == held
    expect term.history().size == lines + 1
    expect history_page(term, bo).texts(css(".timeline h3, .timeline .list li")) == [
      "Adopted",
      "Logic Ann, with no conditions",
      "Held back",
      "Ethics Bo, if Logic is covered",
      "Left blocked",
      "Exams Cy, waiting for Library",
    ]

    // Nor does unticking one that has been adopted.
    term.adopt(held_back: [logic])
    expect term.entry(logic).adopted_in == 1 and term.entry(ethics).adopted_in == 2
    expect term.history()[0].event is :adopted(_, _, _)
  })
}

test "a ticked offer isn't adopted without one that it relies on, however indirectly" {
  play(() => {
    (term, ann, bo) = (spring(), joined("Ann"), joined("Bo"))
    term.offer(ann, logic, [ethics])
    term.offer(bo, ethics, [logic])
    term.offer(bo, exams, [ethics])
    term.offer(ann, library, [])
    expect refusal_of(term, [logic])
      == "Ethics and Exams can't be adopted without Logic. Tick Logic, or untick Ethics and Exams."
    expect refusal_of(term, [logic, ethics, library])
      == "Exams can't be adopted without Ethics and Logic. Tick Ethics and Logic, or untick Exams."
    expect refusal_of(term, [logic, ethics, exams, library])
      == "No offer is ticked, so there's nothing to adopt."
    term.adopt(held_back: [logic, ethics, exams])
    expect term.ids_with(:adopted) == [library]
  })
}

test "one refusal names both an unticked offer that's needed and the mark on it" {
  play(() => {
    (term, (ann, ann_id)) = (spring(), invited("Ann"))
    term.offer(ann, logic, [])
    term.offer(joined("Bo"), ethics, [logic])
    term.set_disabled(ann_id, true)
    expect refusal_of(term, [logic])
      == "Ethics can't be adopted without Logic. Tick Logic, or untick Ethics. "
        + "Ann's account is disabled. Decline their offer for Logic first."
  })
}

test "of two adoptions with different ticks and a withdrawal, the first decides" (_seed: sim.Seed) {
  set_time_limit(5m)
  play(() => {
    (term, bo) = (spring(), joined("Bo"))
    term.offer(joined("Ann"), logic, [])
    term.offer(bo, ethics, [])
    people = [copy term.head, copy term.head, bo]
    racing = [
      term.adopting(held_back: [ethics]),
      term.adopting(held_back: [logic]),
      term.withdrawing(ethics),
    ]
    replies = simulate(only: [], () => tasks.map_index(3, i => people[i].post_call(racing[i])))
    expect replies.all(reply => reply.status() < 500)
    [took_logic, took_ethics, withdrew] = replies.map(reply => reply.status() < 300) else never

    // Bo can withdraw unless he has been bound.
    expect not (took_logic and took_ethics) and withdrew != took_ethics
    expected: List<DutyId> = if took_logic { [logic] } else if took_ethics { [ethics] } else { [] }
    expect term.ids_with(:adopted) == expected
    expect term.history().size == 2 + replies.count(reply => reply.status() < 300)
  })
}

// ## Through the page

// The titles of the offers that have a box, and then of those whose box is ticked.
fn boxes(tab: BrowserTab) -> (List<Text>, List<Text>) {
  titles = tab.texts(css("#survivors li:has(input) a"))
  ticked = titles.filter(title => tab.is_checked("Adopt {title}"))
  (titles, ticked)
}

test "the head holds an offer back, and a fresh visit takes it" with test_tabs {
  play(() => {
    term = spring()
    term.offer(joined("Ann"), logic, [])
    term.offer(joined("Bo"), ethics, [])
    joined("Cy").send(Server.offers.make(term.id, exams, Seen.of(0), Pledge { note: "Mornings" }))
    term.stand_by(joined("Di"), exams, [])
    (tab, held) = (outcome_page(term, term.head), term.entry(exams))
    expect boxes(tab).1 == ["Ethics", "Exams", "Logic"]
    tab.click("Adopt Exams")
    tab.click("Adopt what stands")
    expect tab.is_visible("Adopt 2 offers?")
    expect tab.is_visible(
      "This binds the lecturers who offered to take Ethics and Logic. It holds back Exams."
    )
    tab.click("Adopt")
    expect tab.is_visible("You've adopted 2 offers.") and boxes(tab) == (["Exams"], [])
    expect term.ids_with(:adopted) == [logic, ethics] and term.entry(exams) == held

    other = history_page(term, term.head)
    expect other.count(css(".headline")) == 5
    expect other.texts(css(".headline"))[0] == "Head of department adopted 2 offers, in adoption 1."
    expect other.texts(css(".held-back li")) == ["Exams Cy, with no conditions"]
    other.visit("/terms/{term.id}/duties/{exams}")
    for words in ["Can stand", "Mornings", "Di"] { expect other.has_text(css("main"), words) }

    tab.reload()
    adopt_in(tab)
    expect [logic, ethics, exams].map(id => term.entry(id).adopted_in else 0) == [1, 1, 2]
  })
}

test "what the head held back can be ticked and adopted on the same visit" with test_tabs {
  play(() => {
    term = spring()
    term.offer(joined("Ann"), logic, [])
    term.offer(joined("Bo"), ethics, [])
    tab = outcome_page(term, term.head)
    for _ in 0..2 {
      tab.click("Adopt Ethics")
      adopt_in(tab)
    }

    expect term.entry(logic).adopted_in == 1 and term.entry(ethics).adopted_in == 2
  })
}

test "the ticks stop nothing while the term is closed, and count again once it's reopened"
    with test_tabs {
  play(() => {
    term = spring()
    term.offer(term.head, logic, [ethics])
    term.offer(term.head, ethics, [])
    tab = outcome_page(term, term.head)
    tab.click("Adopt Ethics")
    for is_closed in [true, false] {
      term.head.send(Server.terms.set_closed(term.id, is_closed))
      wait(2s)
      expect tab.count(css("#obstacles")) == if is_closed { 0 } else { 1 }
    }

    adopt_in(tab)
    expect has_alert(tab, "Logic can't be adopted without Ethics.") and boxes(tab).1 == ["Logic"]
  })
}

test "every fresh visit starts with all ticked" with test_tabs {
  play(() => {
    term = spring()
    for duty in [logic, ethics] { term.offer(term.head, duty, []) }
    tab = outcome_page(term, term.head)
    tab.click("Adopt Ethics")
    wait(5s)
    match each(0..3) {
      0 => tab.reload()
      1 => {
        tab.click("Ethics")
        tab.back()
      }
      else => for screen in ["History", "What stands"] { tab.click(screen) }
    }

    expect boxes(tab).1 == ["Ethics", "Logic"]
  })
}

test "only offers that stand have boxes, and one that's held back is still its lecturer's"
    with test_tabs {
  play(() => {
    (term, bo) = (spring(), joined("Bo"))
    term.offer(joined("Ann"), logic, [])
    term.offer(bo, ethics, [logic])
    term.offer(joined("Cy"), exams, [library])
    tab = outcome_page(term, term.head)
    expect boxes(tab).0 == ["Ethics", "Logic"] and tab.count(css("main input")) == 2
    tab.click("Adopt Ethics")
    adopt_in(tab)
    expect term.ids_with(:adopted) == [logic]
    tab.click("History")
    expect tab.texts(css(".held-back li")) == ["Ethics Bo, if Logic is covered"]
    expect tab.texts(css(".left li")) == ["Exams Cy, waiting for Library"]

    _ = bo.send(term.changing_note(ethics, "Afternoons"))
    expect term.entry(ethics).offer?.pledge.note == "Afternoons"
    bo.send(term.withdrawing(ethics))
    expect term.entry(ethics).status is :vacant
  })
}

test "nothing is adopted with nothing ticked, and a circle goes in whole" with test_tabs {
  play(() => {
    term = spring()
    term.offer(joined("Ann"), logic, [ethics])
    term.offer(joined("Bo"), ethics, [logic])
    term.offer(joined("Cy"), exams, [])
    tab = outcome_page(term, term.head)
    for title in ["Logic", "Ethics", "Exams"] { tab.click("Adopt {title}") }
    expect tab.is_disabled("Adopt what stands") and tab.count(css("#obstacles")) == 0
    expect refusal_of(term, [logic, ethics, exams]).contains("No offer is ticked")

    tab.click("Adopt Logic")
    advice = "Logic can't be adopted without Ethics. Tick Ethics, or untick Logic."
    expect tab.texts(css("#obstacles li")) == ["Logic {advice}"]
    adopt_in(tab)
    expect has_alert(tab, advice) and boxes(tab).1 == ["Logic"]

    tab.click("Adopt Ethics")
    expect tab.count(css("#obstacles")) == 0
    adopt_in(tab)
    expect [logic, ethics, exams].map(id => term.entry(id).adopted_in else 0) == [1, 1, 0]
  })
}

test "a stale look is refused and keeps its ticks, whether or not the page has heard"
    with test_tabs {
  play(() => {
    (term, bo) = (spring(), joined("Bo"))
    term.offer(joined("Ann"), logic, [])
    term.offer(bo, ethics, [])
    tab = outcome_page(term, term.head)
    tab.click("Adopt Ethics")
    if each(true, false) {
      _ = bo.send(term.changing_note(ethics, "Afternoons"))
      wait(2s)
      adopt_in(tab)
    } else {
      tab.click("Adopt what stands")
      tab.set_network(:late_request(2s))
      tab.click("Adopt")
      _ = bo.send(term.changing_note(ethics, "Afternoons"))
      tab.set_network(:ok)
    }

    wait(10s)
    expect has_alert(tab, "has changed since") and term.ids_with(:adopted).is_empty()
    expect tab.has_text(css("#survivors"), "Afternoons") and boxes(tab).1 == ["Logic"]
    adopt_in(tab)
    expect term.ids_with(:adopted) == [logic] and term.entry(logic).adopted_in == 1
  })
}

test "a duty stays unticked while its offer comes and goes, and another starts ticked"
    with test_tabs {
  play(() => {
    (term, ann, bo) = (spring(), joined("Ann"), joined("Bo"))
    term.offer(ann, logic, [])
    tab = outcome_page(term, term.head)
    tab.click("Adopt Logic")
    if each(true, false) {
      _ = ann.send(term.changing(logic, [ethics]))
      wait(2s)
      expect boxes(tab).0.is_empty()
    } else {
      ann.send(term.withdrawing(logic))
      wait(2s)
      term.offer(bo, logic, [])
    }

    term.offer(bo, ethics, [])
    wait(2s)
    expect boxes(tab) == (["Ethics", "Logic"], ["Ethics"])
  })
}

test "marks stop an adoption only on account of the ticked offers" with test_tabs {
  play(() => {
    (term, (ann, ann_id), (cy, cy_id)) = (spring(), invited("Ann"), invited("Cy"))
    term.offer(ann, logic, [])
    term.offer(joined("Bo"), ethics, [])
    term.offer(cy, exams, [])
    term.set_disabled(ann_id, true)
    term.set_role(cy_id, :office)
    tab = outcome_page(term, term.head)
    expect tab.texts(css("#obstacles a")) == ["Exams", "Logic"]
    tab.click("Adopt Logic")
    expect tab.texts(css("#obstacles a")) == ["Exams"]
    adopt_in(tab)
    expect has_alert(tab, "Cy is now in the office") and not has_alert(tab, "Ann")

    tab.click("Adopt Exams")
    expect tab.count(css("#obstacles")) == 0
    adopt_in(tab)
    expect term.entry(ethics).adopted_in == 1 and term.ids_with(:standing) == [logic, exams]
    tab.click("Duties")
    expect tab.texts(css("tbody .absence")) == ["Now in the office", "Account disabled"]
  })
}

test "holding back what relies on a leaver lets the rest through" with test_tabs {
  play(() => {
    (term, (ann, ann_id)) = (spring(), invited("Ann"))
    term.offer(ann, logic, [])
    term.adopt()
    term.offer(joined("Bo"), ethics, [logic])
    term.offer(joined("Cy"), exams, [])
    term.stand_by(joined("Di"), logic, [])
    term.set_disabled(ann_id, true)
    tab = outcome_page(term, term.head)
    advice = "Ann's account is disabled. Hand Logic over or release them first."
    expect tab.texts(css("#obstacles li")) == ["Logic {advice} Di is standing by for it."]
    adopt_in(tab)
    expect has_alert(tab, advice) and term.ids_with(:adopted) == [logic]

    tab.click("Adopt Ethics")
    expect tab.count(css("#obstacles")) == 0
    adopt_in(tab)
    expect term.entry(exams).adopted_in == 2 and term.ids_with(:standing) == [ethics]
  })
}

test "only the head has boxes or holds anything back, and only in an open term" with test_tabs {
  play(() => {
    (term, ann) = (spring(), joined("Ann"))
    term.offer(ann, logic, if each(true, false) { [] } else { [ethics] })
    term.offer(joined("Bo"), ethics, [])
    anns = outcome_page(term, ann)
    expect anns.count(css("#survivors li")) == 2 and anns.count(css("main input")) == 0
    expect ann.send(term.adopting(held_back: [ethics])) fails e and e.kind is :forbidden

    tab = outcome_page(term, term.head)
    tab.click("Adopt Ethics")
    term.head.send(Server.terms.set_closed(term.id, true))
    wait(2s)
    expect tab.count(css("#survivors li")) == 2 and tab.count(css("main input, #obstacles")) == 0
    expect refusal_of(term, [ethics]).contains("has been closed")
  })
}

test "a term from before holding back opens as it was" with test_tabs {
  play_after(third_release, term => {
    tab = board_page(term, term.head)
    expect tab.texts(css("tbody tr")) == [
      "Ethics Course 10 Bo if Logic is covered 1 standby Can stand",
      "Exams Course 10 Cy if Library is covered Blocked",
      "Library Course 10 Make an offer No offer",
      "Logic Course 10 Ann with no conditions Adopted",
    ]
    expect term.entry(logic).adopted_in == 1 and term.board().offers_revision == 5
    expect term.entry(ethics).offer?.pledge.note == "Mornings"

    tab.click("History")
    expect tab.texts(css(".headline")) == [
      "Ann stood by for Ethics, with no conditions.",
      "Bo offered to take Ethics, if Logic is covered.",
      "Head of department adopted 1 offer, in adoption 1.",
      "Cy offered to take Exams, if Library is covered.",
      "Ann offered to take Logic, with no conditions.",
    ]
    expect tab.texts(css(".timeline h3, .timeline .list li")) == [
      "Adopted",
      "Logic Ann, with no conditions",
      "Left blocked",
      "Exams Cy, waiting for Library",
    ]
  })
}
