// A dialog whose decision was saved never makes a second one.
import test_tabs { BrowserTab, css, wait }
import server/scenarios { TestClient }
import ./account { end_sessions, joined, sign_in_by_form }
import ./faculty { TestTerm, logic, spring }
import ./main { play }
import ./people { invited }
import ./screens { Decision, duty_page, reason_field }

with scenarios, test_tabs

// The decision is saved, but the tab only hears so after `meanwhile`.
fn decide_unheard(tab: BrowserTab, button: Str, verb: Str, meanwhile: fn()) {
  tab.click(button)
  tab.type(reason_field, "Ann, you are on leave.")
  tab.set_network(:lost_reply(1))
  tab.click(verb)
  tab.set_network(:offline)
  meanwhile()
  wait(5s)
  tab.set_network(:ok)
  wait(20s)
}

test "a decline's dialog closes though the duty has had another offer" {
  play(() => {
    (term, ann, is_ann_again) = (spring(), joined("Ann"), each(false, true))
    next = if is_ann_again { copy ann } else { joined("Bo") }
    term.offer(ann, logic, [])
    tab = duty_page(term, term.head, logic)
    decide_unheard(tab, "Decline offer", "Decline", () => {
      term.offer(next, logic, [])
      if is_ann_again { _ = ann.send(term.changing_note(logic, "I'm back")) }
    })

    expect tab.count(css("dialog")) == 0
    expect term.entry(logic).lecturer() == if is_ann_again { "Ann" } else { "Bo" }
    expect term.history().count(line => line.event is :declined(_, _)) == 1
    tab.click("Decline offer")
    expect tab.value(reason_field) == ""
  })
}

test "a release's dialog closes though the duty has been adopted again" {
  play(() => {
    (term, bo) = (spring(), joined("Bo"))
    for_other_head = TestTerm { id: term.id, head: invited("Di", :head).0 }
    term.offer(joined("Ann"), logic, [])
    term.adopt()
    tab = duty_page(term, term.head, logic)
    decide_unheard(tab, "Release from this duty", "Release", () => {
      term.offer(bo, logic, [])
      for_other_head.adopt()
    })

    expect tab.count(css("dialog")) == 0
    expect term.entry(logic).lecturer() == "Bo" and term.entry(logic).adopted_in == 2
  })
}

test "the dialog for declining a standby closes though its lecturer has stood by again" {
  play(() => {
    (term, cy) = (spring(), joined("Cy"))
    term.offer(joined("Ann"), logic, [])
    term.stand_by(cy, logic, [])
    tab = duty_page(term, term.head, logic)
    decide_unheard(tab, "Decline standby from Cy", "Decline", () => term.stand_by(cy, logic, []))
    expect tab.count(css("dialog")) == 0 and term.standing_by_for(logic) == ["Cy"]
  })
}

test "a dialog that was canceled and opened again in the outage closes too" {
  play(() => {
    (term, bo) = (spring(), joined("Bo"))
    term.offer(joined("Ann"), logic, [])
    tab = duty_page(term, term.head, logic)
    decide_unheard(tab, "Decline offer", "Decline", () => {
      term.offer(bo, logic, [])
      wait(1m)
      for button in ["Cancel", "Decline offer"] { tab.click(button) }
      expect tab.is_visible("Decline Ann's offer?")
    })

    expect tab.count(css("dialog")) == 0 and term.entry(logic).lecturer() == "Bo"
  })
}

// ## Every dialog, and every way to hear

// Leaves Logic the same each time: with Ann's offer, adopted if need be, and with Bo standing by.
fn reset_logic(term: TestTerm, decision: Decision, ann: TestClient, bo: TestClient) {
  match term.entry(logic).status {
    :vacant => {}
    :adopted => term.head.send(term.releasing(logic))
    else => term.head.send(term.declining(logic))
  }

  term.offer(ann, logic, [])
  if term.standing_by_for(logic).is_empty() { term.stand_by(bo, logic, []) }
  if decision is :release | :hand_over { term.adopt() }
}

// If the session ends in an outage, the page can't find out what became of the call.
type Delay = late_reply | short_outage | long_outage | session_ends

test "a dialog stays open, with its reason, just if its decision wasn't saved" {
  set_time_limit(5m)
  play(() => {
    (started, ann, bo) = (spring(), joined("Ann"), joined("Bo"))
    term = TestTerm { id: started.id, head: invited("Di", :head).0 }
    (decision, delay) = (each(Decision.all.filter(it => it is not :adopt)), each(Delay.all))
    is_saved = delay is :late_reply | :short_outage or each(true, false)
    reset_logic(term, decision, ann, bo)
    (tab, lines) = (duty_page(term, started.head, logic), term.history().size)
    tab.click(decision.button)
    tab.type(reason_field, "It can't wait.")
    tab.set_network(
      if delay is :late_reply {
        :late_reply(1s)
      } else if is_saved {
        :lost_reply(1)
      } else {
        :lost_request(1)
      }
    )
    tab.click(decision.verb)
    if delay is not :late_reply { tab.set_network(:offline) }
    expect term.history().size == if is_saved { lines + 1 } else { lines }

    if is_saved { reset_logic(term, decision, ann, bo) }
    board = term.board()
    if delay is :session_ends { end_sessions("admin") }
    wait(if delay is :long_outage { 2m } else { 5s })
    tab.set_network(:ok)
    wait(1m)
    if delay is :session_ends { sign_in_by_form(tab, "admin", "a-password") }
    wait(5s)

    expect term.board() == board
    expect tab.count(css("dialog")) == if is_saved { 0 } else { 1 }
    if is_saved { tab.click(decision.button) }
    expect tab.value(reason_field) == if is_saved { "" } else { "It can't wait." }
    if not is_saved {
      tab.click(decision.verb)
      expect term.history().size == lines + 1 and tab.count(css("dialog")) == 0
    }
  })
}
