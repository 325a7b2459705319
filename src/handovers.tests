// Bringing a standby in, and handing an adopted duty over.
import random
import sim
import tasks
import test_tabs { css }
import server/scenarios { kill, start }
import ../share/board { Entry }
import ../share/duty { Pledge }
import ./account { joined }
import ./earlier_releases { play_after, second_release }
import ./faculty { TestTerm, ethics, exams, leads_to, library, logic, on_condition, spring }
import ./main { play }
import ./people { invited }
import ./screens { board_page, history_page, outcome_page }
import ./terms

with scenarios

test "a standby that's brought in is an open offer, word for word" with test_tabs {
  play(() => {
    (term, cy) = (spring(), joined("Cy"))
    term.offer(joined("Ann"), logic, [library])
    term.offer(joined("Bo"), ethics, [logic])
    term.stand_by(cy, logic, [], note: "Mornings")
    lines = term.history().size
    term.bring_in(logic, "Cy")

    entry = term.entry(logic)
    expect entry.lecturer() == "Cy" and entry.offer?.pledge == Pledge { note: "Mornings" }
    expect entry.standbys.is_empty() and term.ids_with(:standing) == [logic, ethics]
    tab = history_page(term, cy)
    expect tab.count(css(".headline")) == lines + 1
    expect tab.texts(css(".headline"))[0]
      == "Head of department brought in Cy in place of Ann, to take Logic, with no conditions."
    expect tab.texts(css("blockquote")) == ["It can't wait."]
    cy.send(term.withdrawing(logic))
  })
}

test "a blocked standby can be brought in, even to a vacant duty, and the others stay"
    with test_tabs {
  play(() => {
    (term, ann) = (spring(), joined("Ann"))
    term.offer(ann, logic, [])
    for name in ["Cy", "Bo", "Di"] { term.stand_by(joined(name), logic, [library]) }
    ann.send(term.withdrawing(logic))
    term.bring_in(logic, "Cy")
    expect term.ids_with(:blocked) == [logic] and term.standing_by_for(logic) == ["Bo", "Di"]
    expect history_page(term, ann).texts(css(".headline"))[0]
      == "Head of department brought in Cy to take Logic, if Library is covered."
  })
}

test "only the head brings a standby in, from a fresh look at an open term" {
  play(() => {
    (term, cy) = (spring(), joined("Cy"))
    term.offer(joined("Ann"), logic, [])
    term.stand_by(cy, logic, [library])
    as_seen = [term.bringing_in(logic, "Cy"), term.adopting()]
    for other in [copy cy, joined("Di"), invited("clerk", :office).0] {
      expect other.send(as_seen[0]) fails e and e.kind is :forbidden
    }

    _ = cy.send(term.changing_standby(logic, "Cy", Pledge {
      ..on_condition([library]),
      note: "Hm",
    }))

    for call in as_seen {
      expect term.head.send(call) fails e and e.message.contains("has changed since you looked")
    }

    term.head.send(Server.terms.set_closed(term.id, true))
    expect term.bring_in(logic, "Cy") fails e and e.message.contains("has been closed")
    term.head.send(Server.terms.set_closed(term.id, false))
    adoption = term.adopting()
    term.bring_in(logic, "Cy")
    expect term.head.send(adoption) fails e and e.message.contains("has changed since you looked")
  })
}

test "a standby from a disabled account or the office isn't brought in, and stops no adoption" {
  play(() => {
    (term, (di, di_id), is_disabled) = (spring(), invited("Di"), each(true, false))
    term.offer(joined("Ann"), logic, [])
    term.stand_by(di, logic, [])
    if is_disabled { term.set_disabled(di_id, true) } else { term.set_role(di_id, :office) }
    reason = if is_disabled { "Di's account is disabled" } else { "Di is now in the office" }
    expect term.bring_in(logic, "Di") fails e
      and e.message == "The standby can't be brought in, since {reason}."
    term.adopt()
    expect term.entry(logic).lecturer() == "Ann" and term.standing_by_for(logic) == ["Di"]
  })
}

// ## Handovers

// The adoptions of Logic, Ethics, Exams and Library, with 0 for none.
fn numbers(term: TestTerm) -> List<Int> {
  [logic, ethics, exams, library].map(id => term.entry(id).adopted_in else 0)
}

test "a handover renumbers what relied on the duty, adopts nothing else, and survives a restart"
    with test_tabs {
  play(() => {
    (term, (ann, ann_id), di) = (spring(), invited("Ann"), joined("Di"))
    term.offer(ann, logic, [])
    term.offer(di, library, [])
    term.adopt()
    term.offer(joined("Bo"), ethics, [logic])
    term.adopt()
    term.offer(di, exams, [ethics])
    term.set_disabled(ann_id, true)
    term.stand_by(joined("Cy"), logic, [library])
    expect term.adopt() fails e and e.message.contains("Ann's account is disabled")

    term.bring_in(logic, "Cy")
    if each(false, true) {
      kill()
      start([])
    }

    expect numbers(term) == [3, 3, 0, 1] and term.ids_with(:standing) == [exams]
    tab = history_page(term, di)
    expect tab.texts(css(".headline"))[0]
      == "Head of department handed Logic over from Ann to Cy in adoption 3, if Library is covered."
    expect tab.is_visible("It can't wait.")
      and tab.is_visible("That moved Ethics to adoption 3 too.")
    tab.click("Workload")
    tab.click("Download adopted duties")
    expect tab.downloads()[0]
      .text()
      .ends_with("Ethics,Course,10,Bo\r\nLibrary,Course,10,Di\r\nLogic,Course,10,Cy\r\n")
    term.adopt()
    expect numbers(term) == [3, 3, 4, 1]
  })
}

test "a handover waits until the duties that the standby names are adopted" {
  play(() => {
    term = spring()
    term.offer(joined("Ann"), logic, [])
    term.adopt()
    term.offer(joined("Bo"), ethics, [])
    term.stand_by(joined("Cy"), logic, [ethics])
    (board, lines) = (term.board(), term.history())
    expect term.bring_in(logic, "Cy") fails e
      and e.message == "The standby names Ethics, which isn't adopted."
    expect term.board() == board and term.history() == lines

    term.adopt()
    term.bring_in(logic, "Cy")
    expect numbers(term) == [3, 2, 0, 0]
  })
}

test "the outgoing offer doesn't count against a handover, even in a circle" {
  play(() => {
    (term, (ann, ann_id)) = (spring(), invited("Ann"))
    term.offer(ann, logic, [ethics])
    term.offer(joined("Bo"), ethics, [logic])
    term.adopt()
    term.set_disabled(ann_id, true)
    term.stand_by(joined("Cy"), logic, [ethics])
    term.bring_in(logic, "Cy")
    expect numbers(term) == [2, 2, 0, 0]
  })
}

const relies_on_ann =
  "The standby would rely on Ann's offer for Ethics, but Ann's account is disabled."

test "a leaver's circle is handed over one duty at a time" {
  play(() => {
    (term, (ann, ann_id)) = (spring(), invited("Ann"))
    term.offer(ann, logic, [ethics])
    term.offer(ann, ethics, [logic])
    term.adopt()
    term.set_disabled(ann_id, true)
    term.stand_by(joined("Cy"), logic, [ethics])
    term.stand_by(joined("Di"), ethics, [])
    expect term.bring_in(logic, "Cy") fails e and e.message == relies_on_ann

    term.bring_in(ethics, "Di")
    expect numbers(term) == [2, 2, 0, 0] and term.entry(logic).lecturer() == "Ann"
    expect term.head.send(Server.boards.absences(term.id)).keys() == [ann_id]
    term.bring_in(logic, "Cy")
    expect numbers(term) == [3, 2, 0, 0]
  })
}

test "a refusal names all that's in the way, even behind an offer that isn't adopted" {
  play(() => {
    (term, (ann, ann_id), (cy, cy_id)) = (spring(), invited("Ann"), invited("Cy"))
    for duty in [logic, ethics] { term.offer(ann, duty, []) }
    term.adopt()
    term.offer(joined("Bo"), exams, [ethics])
    term.stand_by(cy, logic, [library, exams])
    term.set_disabled(ann_id, true)
    term.set_role(cy_id, :office)
    reasons: List<Text> = [
      "The standby can't be brought in, since Cy is now in the office.",
      "The standby names Exams and Library, which aren't adopted.",
      relies_on_ann,
    ]
    expect term.bring_in(logic, "Cy") fails e and e.message == reasons.join(" ")
  })
}

// Each seed runs the tasks in another order, and the gate tries all 128.
test "whatever races a handover, it binds the words that the head saw or nobody" (_seed: sim.Seed) {
  set_time_limit(5m)
  play(() => {
    (term, bo, cy, di) = (spring(), joined("Bo"), joined("Cy"), joined("Di"))
    term.offer(joined("Ann"), logic, [])
    term.offer(bo, ethics, [logic])
    term.adopt()
    term.stand_by(cy, logic, [], note: "Mornings")
    term.stand_by(di, logic, [])
    (to_cy, to_di) = (term.bringing_in(logic, "Cy"), term.bringing_in(logic, "Di"))
    change = term.changing_standby(logic, "Cy", Pledge { note: "Evenings" })
    (withdrawal, lines) = (term.withdrawing_standby(logic, "Di"), term.history().size)
    replies = simulate(only: [], () => tasks.map_index(4, i => match i {
      0 => term.head.post_call(to_cy)
      1 => term.head.post_call(to_di)
      2 => cy.post_call(change)
      else => di.post_call(withdrawal)
    }))

    expect replies.all(reply => reply.status() < 500)
    [has_cy, has_di, changed, withdrew] = replies.map(reply => reply.status() < 300) else never
    expect changed != has_cy and withdrew != has_di and not (has_cy and has_di)
    entry = term.entry(logic)
    expect entry.lecturer() == if has_cy { "Cy" } else if has_di { "Di" } else { "Ann" }
    expect entry.offer?.pledge.note == if has_cy { "Mornings" } else { "" }
    expect numbers(term) == if has_cy or has_di { [2, 2, 0, 0] } else { [1, 1, 0, 0] }
    expect term.history().size == lines + 2
  })
}

test "a handover is saved whole and once, even if the server crashes or its disk fails" {
  play(() => {
    (term, ann) = (spring(), joined("Ann"))
    term.offer(ann, logic, [])
    term.offer(ann, ethics, [logic])
    term.adopt()
    term.stand_by(joined("Cy"), logic, [])
    (head, call) =
      (term.head.with_header("idempotency-key", "handover"), term.bringing_in(logic, "Cy"))
    _ = simulate(() => head.post_call(call))
    head.send(call)
    expect numbers(term) == [2, 2, 0, 0] and term.entry(logic).lecturer() == "Cy"
    expect term.history().size == 5
  })
}

// ## Against a slow model

fn drawn_conditions(edit rng: random.Rng, duty: DutyId) -> List<DutyId> {
  var conditions = List<DutyId>()
  for _ in 0..rng.below(3) { conditions.push(1 + rng.below(library)) }
  conditions.filter(named => named != duty)
}

// The board with Di's standby as the duty's offer, and the statuses left as they were.
fn with_standby_in(board: Board, duty: DutyId) -> Board {
  entries =
    board.entries.map(it => if it.id == duty { it.taken_by(it.standbys[0]) } else { copy it })
  Board { ..board, entries }
}

fn would_stand(board: Board, entry: Entry) -> Bool {
  board.entries.all(other => other.offer is not none or not leads_to(board, entry, other))
}

test "a standby's forecast, and what bringing it in does, are right for any offers and accounts" (
  seed: sim.Seed,
) with test_tabs {
  set_time_limit(5m)
  play(() => {
    var rng = random.new(seed), disabled = List<Text>(), in_office = List<Text>()
    (term, names, duty) = (spring(), ["Ann", "Bo", "Cy", "Di"], 1 + rng.below(library))
    people = names.map(name => invited(name))
    for id in 1..=library {
      if id != duty and rng.below(5) == 0 { continue }
      term.offer(people[rng.below(3)].0, id, drawn_conditions(edit rng, id))
      if rng.below(2) == 0 and not term.ids_with(:standing).is_empty() { term.adopt() }
    }

    term.stand_by(people[3].0, duty, drawn_conditions(edit rng, duty))
    for i, name in names {
      match rng.below(if name == "Di" { 12 } else { 3 }) {
        0 => {
          term.set_disabled(people[i].1, true)
          disabled.push(name)
        }
        1 => {
          term.set_role(people[i].1, :office)
          in_office.push(name)
        }
        else => {}
      }
    }

    board = term.board()
    (swapped, is_handover) = (with_standby_in(board, duty), board.entry(duty).status is :adopted)
    (incoming, others) = (swapped.entry(duty), swapped.entries.filter(it => it.id != duty))
    is_marked = disabled.has("Di") or in_office.has("Di")
    in_the_way = others.filter(
      it => is_handover
        and ((incoming.names(it.id) and it.status != :adopted)
          or (disabled.has(it.lecturer()) and leads_to(swapped, incoming, it)))
    )
    gained = others.filter(it => not it.is_covered() and would_stand(swapped, it))
    lost = others.filter(it => it.is_covered() and not would_stand(swapped, it))

    tab = outcome_page(term, term.head)
    expect (tab.count(css("#remedies li")) == 1)
      == (not is_marked and not board.entry(duty).is_covered() and would_stand(swapped, incoming))
    tab.visit("/terms/{term.id}/duties/{duty}")
    note = tab.texts(css(".standby .note"))[0]
    if not is_handover {
      expect note.contains("would stand") == would_stand(swapped, incoming)
      expect note.contains("would unblock {wording.titles(gained)}.") == not gained.is_empty()
      expect note.contains("would block {wording.titles(lost)} too.") == not lost.is_empty()
    }

    reply = term.head.post_call(term.bringing_in(duty, "Di"))
    works = not is_marked and in_the_way.is_empty()
    expect (reply.status() < 300) == works
    expect (note == "The handover would work.") == (is_handover and works)
    if not works {
      refusal = reply.text_at("message")
      expect term.board() == board and refusal.contains("Di") == is_marked
      expect others.filter(it => refusal.contains(it.duty.title)) == in_the_way
      expect refusal.split('.').list().all(sentence => note.contains(sentence.trim()))
      return
    }

    next = 1 + (board.entries.filter_map(it => it.adopted_in).max() else 0)
    for entry in term.board().entries {
      earlier = swapped.entry(entry.id)
      is_renumbered = earlier.status is :adopted and leads_to(swapped, earlier, incoming)
      expect entry.adopted_in == if is_renumbered { some(next) } else { earlier.adopted_in }
      expect entry.offer == earlier.offer and entry.is_covered() == would_stand(swapped, earlier)
    }
  })
}

// ## Older data

test "a term from before standbys opens as it was, and one of its duties can be handed over"
    with test_tabs {
  play_after(second_release, term => {
    tab = board_page(term, term.head)
    expect tab.texts(css("tbody tr")) == [
      "Ethics Course 10 Bo if Logic is covered Adopted",
      "Exams Course 10 Bo if Library is covered Blocked",
      "Library Course 10 Make an offer No offer",
      "Logic Course 10 Ann with no conditions Adopted",
    ]
    expect numbers(term) == [1, 2, 0, 0]
    expect term.entry(logic).offer?.pledge.note == "Mornings" and term.board().offers_revision == 5

    tab.click("History")
    expect tab.texts(css(".headline")) == [
      "Head of department adopted 1 offer, in adoption 2.",
      "Bo offered to take Exams, if Library is covered.",
      "Bo offered to take Ethics, if Logic is covered.",
      "Head of department adopted 1 offer, in adoption 1.",
      "Ann offered to take Logic, with no conditions.",
    ]
    expect tab.texts(css(".left li")) == ["Exams Bo, waiting for Library"]

    expect term.board().entries.all(entry => entry.standbys.is_empty())
    term.stand_by(joined("Cy"), logic, [])
    term.bring_in(logic, "Cy")
    expect numbers(term) == [3, 3, 0, 0] and term.entry(logic).lecturer() == "Cy"
  })
}
