// Holding an offer back from an adoption.
import sim
import tasks
import test_tabs { css }
import server/scenarios
import ../share/settling { DutyId }
import ./account { joined, signed_in }
import ./faculty { TestTerm, ethics, exams, library, logic, spring, theses }
import ./main { play, play_on }
import ./people { invited }
import ./terms

with scenarios

// Gives the refusal's words, once it has checked that nothing has changed.
fn refusal_of(term: TestTerm, held_back: [DutyId]) -> Text {
  (board, lines) = (term.board(), term.history())
  reply = term.head.post_call(term.adopting(held_back: held_back))
  expect 400 <= reply.status() < 500 and term.board() == board and term.history() == lines
  reply.text_at("message")
}

test "an offer that's held back stays as it was, and has its own place in the adoption's line"
    with test_tabs {
  play(() => {
    (term, bo) = (spring(), joined("Bo"))
    term.offer(joined("Ann"), logic, [])
    term.offer(bo, ethics, [logic])
    term.offer(joined("Cy"), exams, [library])
    term.stand_by(joined("Di"), ethics, [])
    (held, lines) = (term.entry(ethics), term.history().size)

    // Exams is blocked and Library has no offer, so unticking those makes no difference.
    term.adopt(held_back: [ethics, exams, library])
    expect term.ids_with(:adopted) == [logic] and term.entry(ethics) == held
    expect term.history().size == lines + 1
    expect bo.open_tab("/terms/{term.id}/history").texts(css(".timeline h3, .timeline .list li"))
      == [
        "Adopted",
        "Logic Ann, with no conditions",
        "Held back",
        "Ethics Bo, if Logic is covered",
        "Left blocked",
        "Exams Cy, waiting for Library",
      ]

    // Nor does unticking one that has been adopted.
    term.adopt(held_back: [logic])
    expect term.entry(logic).adopted_in == 1 and term.entry(ethics).adopted_in == 2
    expect term.history()[0].event is :adopted(_, _, _)
  })
}

test "a ticked offer isn't adopted without one that it relies on, however indirectly" {
  play(() => {
    (term, ann, bo) = (spring(), joined("Ann"), joined("Bo"))
    term.offer(ann, logic, [ethics])
    term.offer(bo, ethics, [logic])
    term.offer(bo, exams, [ethics])
    term.offer(ann, library, [])
    expect refusal_of(term, [logic])
      == "Ethics and Exams can't be adopted without Logic. Tick Logic, or untick Ethics and Exams."
    expect refusal_of(term, [logic, ethics, library])
      == "Exams can't be adopted without Ethics and Logic. Tick Ethics and Logic, or untick Exams."
    expect refusal_of(term, [logic, ethics, exams, library])
      == "No offer is ticked, so there's nothing to adopt."
    term.adopt(held_back: [logic, ethics, exams])
    expect term.ids_with(:adopted) == [library]
  })
}

test "one refusal names both an unticked offer that's needed and the mark on it" {
  play(() => {
    (term, (ann, ann_id)) = (spring(), invited("Ann"))
    term.offer(ann, logic, [])
    term.offer(joined("Bo"), ethics, [logic])
    term.set_disabled(ann_id, true)
    expect refusal_of(term, [logic])
      == "Ethics can't be adopted without Logic. Tick Logic, or untick Ethics. "
        + "Ann's account is disabled. Decline their offer for Logic first."
  })
}

test "of two adoptions with different ticks and a withdrawal, the first decides" (_seed: sim.Seed) {
  set_time_limit(5m)
  play(() => {
    (term, bo) = (spring(), joined("Bo"))
    term.offer(joined("Ann"), logic, [])
    term.offer(bo, ethics, [])
    people = [copy term.head, copy term.head, bo]
    racing = [
      term.adopting(held_back: [ethics]),
      term.adopting(held_back: [logic]),
      term.withdrawing(ethics),
    ]
    replies = simulate(only: [], () => tasks.map_index(3, i => people[i].post_call(racing[i])))
    expect replies.all(reply => reply.status() < 500)
    [took_logic, took_ethics, withdrew] = replies.map(reply => reply.status() < 300) else never

    // Bo can withdraw unless he has been bound.
    expect not (took_logic and took_ethics) and withdrew != took_ethics
    expected: List<DutyId> = if took_logic { [logic] } else if took_ethics { [ethics] } else { [] }
    expect term.ids_with(:adopted) == expected
    expect term.history().size == 2 + replies.count(reply => reply.status() < 300)
  })
}

// The last release that couldn't hold an offer back wrote these. Adoption 1 took Ann's Logic, and
// left Cy's Exams waiting for Library. Bo then offered Ethics, and Ann stood by for it.
const old_state_0: [u8] = embed "../test/third_release/state.0"
const old_state_1: [u8] = embed "../test/third_release/state.1"
const old_state_end: [u8] = embed "../test/third_release/state.end"

test "a term from before holding back opens as it was" with test_tabs {
  files: [(Str, [u8])] = [
    ("data/state.0", old_state_0),
    ("data/state.1", old_state_1),
    ("data/state.end", old_state_end),
  ]
  play_on(files, () => {
    head = signed_in("admin")
    term = TestTerm { id: head.send(Server.terms.list())[0].id, head }
    tab = term.head.open_tab("/terms/{term.id}")
    expect tab.texts(css("tbody tr")) == [
      "Ethics Course 10 Bo if Logic is covered 1 standby Can stand",
      "Exams Course 10 Cy if Library is covered Blocked",
      "Library Course 10 Make an offer No offer",
      "Logic Course 10 Ann with no conditions Adopted",
    ]
    expect term.entry(logic).adopted_in == 1 and term.board().offers_revision == 5
    expect term.entry(ethics).offer?.pledge.note == "Mornings"

    tab.click("History")
    expect tab.texts(css(".headline")) == [
      "Ann stood by for Ethics, with no conditions.",
      "Bo offered to take Ethics, if Logic is covered.",
      "Head of department adopted 1 offer, in adoption 1.",
      "Cy offered to take Exams, if Library is covered.",
      "Ann offered to take Logic, with no conditions.",
    ]
    expect tab.texts(css(".timeline h3, .timeline .list li")) == [
      "Adopted",
      "Logic Ann, with no conditions",
      "Left blocked",
      "Exams Cy, waiting for Library",
    ]
  })
}
