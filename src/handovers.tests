// Bringing a standby in, and handing an adopted duty over.
import test_tabs { css }
import server/scenarios { kill, start }
import ../share/duty { Pledge }
import ./account { joined, signed_in }
import ./faculty { TestTerm, ethics, exams, library, logic, on_condition, spring }
import ./main { play, play_on }
import ./people { invited }
import ./terms
import ./boards

with scenarios

test "a standby that's brought in is an open offer, word for word" with test_tabs {
  play(() => {
    (term, cy) = (spring(), joined("Cy"))
    term.offer(joined("Ann"), logic, [library])
    term.offer(joined("Bo"), ethics, [logic])
    term.stand_by(cy, logic, [], note: "Mornings")
    lines = term.history().size
    term.bring_in(logic, "Cy")

    entry = term.entry(logic)
    expect entry.lecturer() == "Cy" and entry.offer?.pledge == Pledge { note: "Mornings" }
    expect entry.standbys.is_empty() and term.ids_with(:standing) == [logic, ethics]
    tab = cy.open_tab("/terms/{term.id}/history")
    expect tab.count(css(".headline")) == lines + 1
    expect tab.texts(css(".headline"))[0]
      == "Head of department brought in Cy in place of Ann, to take Logic, with no conditions."
    expect tab.texts(css("blockquote")) == ["It can't wait."]
    cy.send(term.withdrawing(logic))
  })
}

test "a blocked standby can be brought in, even to a vacant duty, and the others stay"
    with test_tabs {
  play(() => {
    (term, ann) = (spring(), joined("Ann"))
    term.offer(ann, logic, [])
    for name in ["Cy", "Bo", "Di"] { term.stand_by(joined(name), logic, [library]) }
    ann.send(term.withdrawing(logic))
    term.bring_in(logic, "Cy")
    expect term.ids_with(:blocked) == [logic] and term.standing_by_for(logic) == ["Bo", "Di"]
    expect ann.open_tab("/terms/{term.id}/history").texts(css(".headline"))[0]
      == "Head of department brought in Cy to take Logic, if Library is covered."
  })
}

test "only the head brings a standby in, from a fresh look at an open term" {
  play(() => {
    (term, cy) = (spring(), joined("Cy"))
    term.offer(joined("Ann"), logic, [])
    term.stand_by(cy, logic, [library])
    as_seen = [term.bringing_in(logic, "Cy"), term.adopting()]
    for other in [copy cy, joined("Di"), invited("clerk", :office).0] {
      expect other.send(as_seen[0]) fails e and e.kind is :forbidden
    }

    _ = cy.send(term.changing_standby(logic, "Cy", Pledge {
      ..on_condition([library]),
      note: "Hm",
    }))

    for call in as_seen {
      expect term.head.send(call) fails e and e.message.contains("has changed since you looked")
    }

    term.head.send(Server.terms.set_closed(term.id, true))
    expect term.bring_in(logic, "Cy") fails e and e.message.contains("has been closed")
    term.head.send(Server.terms.set_closed(term.id, false))
    adoption = term.adopting()
    term.bring_in(logic, "Cy")
    expect term.head.send(adoption) fails e and e.message.contains("has changed since you looked")
  })
}

test "a standby from a disabled account or the office isn't brought in, and stops no adoption" {
  play(() => {
    (term, (di, di_id), is_disabled) = (spring(), invited("Di"), each(true, false))
    term.offer(joined("Ann"), logic, [])
    term.stand_by(di, logic, [])
    if is_disabled { term.set_disabled(di_id, true) } else { term.set_role(di_id, :office) }
    reason = if is_disabled { "Di's account is disabled" } else { "Di is now in the office" }
    expect term.bring_in(logic, "Di") fails e
      and e.message == "The standby can't be brought in, since {reason}."
    term.adopt()
    expect term.entry(logic).lecturer() == "Ann" and term.standing_by_for(logic) == ["Di"]
  })
}

// ## Handovers

// The adoptions of Logic, Ethics, Exams and Library, with 0 for none.
fn numbers(term: TestTerm) -> List<Int> {
  [logic, ethics, exams, library].map(id => term.entry(id).adopted_in else 0)
}

test "a handover renumbers what relied on the duty, adopts nothing else, and survives a restart"
    with test_tabs {
  play(() => {
    (term, (ann, ann_id), di) = (spring(), invited("Ann"), joined("Di"))
    term.offer(ann, logic, [])
    term.offer(di, library, [])
    term.adopt()
    term.offer(joined("Bo"), ethics, [logic])
    term.adopt()
    term.offer(di, exams, [ethics])
    term.set_disabled(ann_id, true)
    term.stand_by(joined("Cy"), logic, [library])
    expect term.adopt() fails e and e.message.contains("Ann's account is disabled")

    term.bring_in(logic, "Cy")
    if each(false, true) {
      kill()
      start([])
    }

    expect numbers(term) == [3, 3, 0, 1] and term.ids_with(:standing) == [exams]
    tab = di.open_tab("/terms/{term.id}/history")
    expect tab.texts(css(".headline"))[0]
      == "Head of department handed Logic over from Ann to Cy in adoption 3, if Library is covered."
    expect tab.is_visible("It can't wait.")
      and tab.is_visible("That moved Ethics to adoption 3 too.")
    tab.click("Workload")
    tab.click("Download adopted duties")
    expect tab.downloads()[0]
      .text()
      .ends_with("Ethics,Course,10,Bo\r\nLibrary,Course,10,Di\r\nLogic,Course,10,Cy\r\n")
    term.adopt()
    expect numbers(term) == [3, 3, 4, 1]
  })
}

test "a handover waits until the duties that the standby names are adopted" {
  play(() => {
    term = spring()
    term.offer(joined("Ann"), logic, [])
    term.adopt()
    term.offer(joined("Bo"), ethics, [])
    term.stand_by(joined("Cy"), logic, [ethics])
    (board, lines) = (term.board(), term.history())
    expect term.bring_in(logic, "Cy") fails e
      and e.message == "The standby names Ethics, which isn't adopted."
    expect term.board() == board and term.history() == lines

    term.adopt()
    term.bring_in(logic, "Cy")
    expect numbers(term) == [3, 2, 0, 0]
  })
}

test "the outgoing offer doesn't count against a handover, even in a circle" {
  play(() => {
    (term, (ann, ann_id)) = (spring(), invited("Ann"))
    term.offer(ann, logic, [ethics])
    term.offer(joined("Bo"), ethics, [logic])
    term.adopt()
    term.set_disabled(ann_id, true)
    term.stand_by(joined("Cy"), logic, [ethics])
    term.bring_in(logic, "Cy")
    expect numbers(term) == [2, 2, 0, 0]
  })
}

const relies_on_ann =
  "The standby would rely on Ann's offer for Ethics, but Ann's account is disabled."

test "a leaver's circle is handed over one duty at a time" {
  play(() => {
    (term, (ann, ann_id)) = (spring(), invited("Ann"))
    term.offer(ann, logic, [ethics])
    term.offer(ann, ethics, [logic])
    term.adopt()
    term.set_disabled(ann_id, true)
    term.stand_by(joined("Cy"), logic, [ethics])
    term.stand_by(joined("Di"), ethics, [])
    expect term.bring_in(logic, "Cy") fails e and e.message == relies_on_ann

    term.bring_in(ethics, "Di")
    expect numbers(term) == [2, 2, 0, 0] and term.entry(logic).lecturer() == "Ann"
    expect term.head.send(Server.boards.absences(term.id)).keys() == [ann_id]
    term.bring_in(logic, "Cy")
    expect numbers(term) == [3, 2, 0, 0]
  })
}

test "a refusal names all that's in the way, even behind an offer that isn't adopted" {
  play(() => {
    (term, (ann, ann_id), (cy, cy_id)) = (spring(), invited("Ann"), invited("Cy"))
    for duty in [logic, ethics] { term.offer(ann, duty, []) }
    term.adopt()
    term.offer(joined("Bo"), exams, [ethics])
    term.stand_by(cy, logic, [library, exams])
    term.set_disabled(ann_id, true)
    term.set_role(cy_id, :office)
    reasons: List<Text> = [
      "The standby can't be brought in, since Cy is now in the office.",
      "The standby names Exams and Library, which aren't adopted.",
      relies_on_ann,
    ]
    expect term.bring_in(logic, "Cy") fails e and e.message == reasons.join(" ")
  })
}

// The last release that had no standbys wrote these. Adoption 1 took Ann's Logic, and adoption 2
// took Bo's Ethics, which names Logic. Bo's offer for Exams waits for Library.
const old_state_0: [u8] = embed "../test/second_release/state.0"
const old_state_1: [u8] = embed "../test/second_release/state.1"
const old_state_end: [u8] = embed "../test/second_release/state.end"

test "a term from before standbys opens as it was, and one of its duties can be handed over"
    with test_tabs {
  files: [(Str, [u8])] = [
    ("data/state.0", old_state_0),
    ("data/state.1", old_state_1),
    ("data/state.end", old_state_end),
  ]
  play_on(files, () => {
    head = signed_in("admin")
    term = TestTerm { id: head.send(Server.terms.list())[0].id, head }
    tab = term.head.open_tab("/terms/{term.id}")
    expect tab.texts(css("tbody tr")) == [
      "Ethics Course 10 Bo if Logic is covered Adopted",
      "Exams Course 10 Bo if Library is covered Blocked",
      "Library Course 10 Make an offer No offer",
      "Logic Course 10 Ann with no conditions Adopted",
    ]
    expect numbers(term) == [1, 2, 0, 0]
    expect term.entry(logic).offer?.pledge.note == "Mornings" and term.board().offers_revision == 5

    tab.click("History")
    expect tab.texts(css(".headline")) == [
      "Head of department adopted 1 offer, in adoption 2.",
      "Bo offered to take Exams, if Library is covered.",
      "Bo offered to take Ethics, if Logic is covered.",
      "Head of department adopted 1 offer, in adoption 1.",
      "Ann offered to take Logic, with no conditions.",
    ]
    expect tab.texts(css(".left li")) == ["Exams Bo, waiting for Library"]

    expect term.board().entries.all(entry => entry.standbys.is_empty())
    term.stand_by(joined("Cy"), logic, [])
    term.bring_in(logic, "Cy")
    expect numbers(term) == [3, 3, 0, 0] and term.entry(logic).lecturer() == "Cy"
  })
}
