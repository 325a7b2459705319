// Nothing that someone does meanwhile counts as looking again at what a colleague has changed.
import calls { Edit }
import test_tabs { BrowserTab, becomes_true, css, wait }
import server/scenarios { TestClient }
import ../share/duty { Duty, Pledge }
import ./account { end_sessions, joined, sign_in_by_form, signed_in }
import ./duties
import ./faculty { TestTerm, ethics, exams, library, logic, spring }
import ./main { play }
import ./screens {
  Decision, Form, adopt_in, board_page, decide_in, duty_page, note_field, open_form, outcome_page,
  reason_field, stale_look,
}

with scenarios, test_tabs

// Ends the session in this tab, and signs in there again after `meanwhile`.
fn away_from(tab: BrowserTab, name: Str, meanwhile: fn()) {
  tab.press("shift")  // In Chromium, a page that nobody has touched just reloads as a visitor's.
  end_sessions(name)
  expect becomes_true(1m, () => tab.is_visible("Your session has ended."))
  meanwhile()
  sign_in_by_form(tab, name, "a-password")
  wait(2s)
}

// The same for the head, whose client needs a new session too.
fn while_signed_out(edit term: TestTerm, tab: BrowserTab, meanwhile: fn(TestTerm)) {
  away_from(tab, "admin", () => {
    term.head = signed_in("admin")
    meanwhile(term)
  })
}

fn replace_logic(term: TestTerm, outgoing: TestClient, incoming: TestClient) {
  outgoing.send(term.withdrawing(logic))
  term.offer(incoming, logic, [])
}

fn holder_of_logic(term: TestTerm) -> (Text, Int?) {
  (term.entry(logic).lecturer(), term.entry(logic).adopted_in)
}

test "signing in again doesn't hide a change from an adoption, and keeps its ticks" {
  play(() => {
    var term = spring()
    (ann, bo, is_changed) = (joined("Ann"), joined("Bo"), each(true, false))
    term.offer(ann, logic, [])
    term.offer(joined("Cy"), ethics, [])
    tab = outcome_page(term, term.head)
    tab.click("Adopt Ethics")
    while_signed_out(edit term, tab, it => if is_changed { replace_logic(it, ann, bo) })
    adopt_in(tab)
    if is_changed {
      expect tab.is_visible(stale_look) and term.ids_with(:adopted).is_empty()
      expect not tab.is_checked("Adopt Ethics")
      adopt_in(tab)
    }

    expect term.ids_with(:adopted) == [logic]
    expect term.entry(logic).lecturer() == if is_changed { "Bo" } else { "Ann" }
  })
}

test "signing in again doesn't hide a change from a handover that was already open" {
  play(() => {
    var term = spring()
    bo = joined("Bo")
    term.offer(joined("Ann"), logic, [])
    term.adopt()
    term.stand_by(bo, logic, [])
    tab = duty_page(term, term.head, logic)
    tab.click("Hand over to Bo")
    tab.type(reason_field, "Ann is ill.")
    while_signed_out(edit term, tab, it => {
      _ = bo.send(it.changing_standby(logic, "Bo", Pledge { note: "Only half" }))
    })

    tab.click("Hand over")
    expect tab.is_visible(stale_look) and holder_of_logic(term) == ("Ann", 1)
    expect tab.value(reason_field) == "Ann is ill."
    tab.click("Hand over")
    expect holder_of_logic(term) == ("Bo", 2)
  })
}

test "signing in again doesn't hide a change from a decline that was already open" {
  play(() => {
    var term = spring()
    (ann, bo) = (joined("Ann"), joined("Bo"))
    term.offer(ann, logic, [])
    tab = duty_page(term, term.head, logic)
    tab.click("Decline offer")
    tab.type(reason_field, "We need you elsewhere.")
    while_signed_out(edit term, tab, it => replace_logic(it, ann, bo))
    tab.click("Decline")
    expect tab.is_visible(stale_look) and term.entry(logic).lecturer() == "Bo"
    expect tab.value(reason_field) == "We need you elsewhere."
    tab.click("Decline")
    expect term.entry(logic).status is :vacant
  })
}

// Adds a duty or renames the term, by a request that takes a second to arrive.
fn save_slowly(tab: BrowserTab, is_renaming: Bool, text: Str, meanwhile: fn()) {
  tab.click(if is_renaming { "Rename" } else { "Add duties" })
  tab.type(if is_renaming { "Name" } else { "Title" }, text)
  if not is_renaming { tab.type("Hours in the term", "1") }
  tab.set_network(:late_request(1s))
  tab.click(if is_renaming { "Save" } else { "Add" })
  meanwhile()
  wait(3s)
  if not is_renaming { tab.click("Done") }
}

test "adding a duty or renaming the term doesn't hide a change from an adoption" {
  play(() => {
    (term, ann, bo) = (spring(), joined("Ann"), joined("Bo"))
    (is_renaming, is_changed) = (each(false, true), each(true, false))
    term.offer(ann, logic, [])
    tab = outcome_page(term, term.head)
    save_slowly(tab, is_renaming, "Tea", () => if is_changed { replace_logic(term, ann, bo) })
    expect if is_renaming { term.board().name == "Tea" } else { term.entry(5).duty.title == "Tea" }
    adopt_in(tab)
    if is_changed {
      expect tab.is_visible(stale_look) and term.ids_with(:adopted).is_empty()
      adopt_in(tab)
    }

    expect holder_of_logic(term) == (if is_changed { "Bo" } else { "Ann" }, 1)
  })
}

test "withdrawing their own standby doesn't hide a change from the head's handover, however late" {
  set_time_limit(5m)
  play(() => {
    (term, bo, is_changed) = (spring(), joined("Bo"), each(true, false))
    term.offer(joined("Ann"), logic, [])
    term.adopt()
    for lecturer in [copy bo, copy term.head] { term.stand_by(lecturer, logic, []) }
    tab = duty_page(term, term.head, logic)
    tab.click("Withdraw standby")
    tab.set_network(:late_request(2s))
    tab.click("Withdraw")
    tab.click("Hand over to Bo")
    if is_changed {
      _ = bo.send(term.changing_standby(logic, "Bo", Pledge { note: "Only half" }))
    }

    tab.type(reason_field, "Ann is ill.")

    // The first of these presses while the withdrawal is still on its way.
    wait(each(0s, 5s, 11m))
    tab.click("Hand over")
    wait(5s)
    if is_changed {
      expect tab.is_visible(stale_look) and holder_of_logic(term) == ("Ann", 1)
      tab.click("Hand over")
    }

    expect holder_of_logic(term) == ("Bo", 2) and term.entry(logic).standbys.is_empty()
  })
}

test "the head's own changes on a duty's page refuse nothing, even if their replies are lost" {
  set_time_limit(5m)
  play(() => {
    (term, outage) = (spring(), each(none, some(0s), some(5s), some(2m)))
    for name in ["Bo", "Cy"] { _ = joined(name) }
    tab = duty_page(term, term.head, logic)
    send(tab, "Make this offer", outage)
    for name in ["Bo", "Cy"] { term.stand_by(signed_in(name), logic, []) }
    tab.reload()
    tab.click("Change offer")
    tab.type(note_field, "If need be")
    send(tab, "Save", outage)
    tab.click("Withdraw offer")
    send(tab, "Withdraw", outage)
    send(tab, "Make this offer", outage)
    for (button, verb) in [
      ("Bring in Bo", "Bring in"),
      ("Decline offer", "Decline"),
      ("Bring in Cy", "Bring in"),
    ] {
      tab.click(button)
      tab.type(reason_field, "It can't wait.")
      send(tab, verb, outage)
    }

    expect term.entry(logic).lecturer() == "Cy" and term.history().size == 9
  })
}

// With an outage, the reply is lost, and the tab is then offline for that long.
fn send(tab: BrowserTab, button: Str, outage: Duration?) {
  if outage is not none { tab.set_network(:lost_reply(1)) }
  tab.click(button)
  if outage is some(time) and time > 0s {
    tab.set_network(:offline)
    wait(time)
    tab.set_network(:ok)
  }

  wait(20s)
  expect not tab.is_visible(stale_look)
}

test "a change still counts after it's undone, or the head has decided on something else" {
  set_time_limit(5m)
  play(() => {
    (term, ann, bo) = (spring(), joined("Ann"), joined("Bo"))
    term.offer(ann, logic, [])
    for lecturer in [copy bo, joined("Cy")] { term.stand_by(lecturer, logic, []) }
    tab = duty_page(term, term.head, logic)
    for note in ["Only half", ""] {
      _ = ann.send(term.changing_note(logic, note))
      wait(2s)
    }

    bo.send(term.withdrawing_standby(logic, "Bo"))
    wait(2s)
    term.stand_by(bo, logic, [])
    wait(11m)
    decide_in(tab, "Decline standby from Cy", "Decline", "Cy has enough.")
    expect term.standing_by_for(logic) == ["Bo"]

    (before, decision) = (term.board(), each(Decision.decline, :decline_standby, :bring_in))
    decide_in(tab, decision.button, decision.verb, "It can't wait.")
    expect tab.is_visible(stale_look) and term.board() == before
  })
}

test "another screen is another look, whether it's another duty's or another of the term's" {
  play(() => {
    (term, ann, bo) = (spring(), joined("Ann"), joined("Bo"))
    term.offer(ann, logic, [])
    if each(true, false) {
      term.offer(bo, ethics, [logic])
      tab = duty_page(term, term.head, logic)
      _ = ann.send(term.changing_note(logic, "Mornings"))
      _ = bo.send(term.changing_note(ethics, "Afternoons"))
      expect becomes_true(2s, () => tab.is_visible("Mornings"))
      wait(2s)
      tab.click("Ethics")
      decide_in(tab, "Decline offer", "Decline", "Bo has enough.")
      expect term.entry(ethics).status is :vacant
    } else {
      tab = board_page(term, term.head)
      term.offer(bo, ethics, [])
      wait(2s)
      tab.click("What stands")
      adopt_in(tab)
      expect term.ids_with(:adopted) == [logic, ethics]
    }
  })
}

// ## Withdrawing

test "a withdrawal is refused once if its lecturer has changed the words in another browser" {
  play(() => {
    (term, ann, bo, is_standby) = (spring(), joined("Ann"), joined("Bo"), each(false, true))
    term.offer(ann, logic, [])
    if is_standby { term.stand_by(bo, logic, []) }
    tab = duty_page(term, if is_standby { bo } else { ann }, logic)
    _ = if is_standby {
      signed_in("Bo").send(term.changing_standby(logic, "Bo", Pledge { note: "Mornings" }))
    } else {
      signed_in("Ann").send(term.changing_note(logic, "Mornings"))
    }

    expect becomes_true(2s, () => tab.is_visible("Mornings"))
    for is_refused in [true, false] {
      tab.click(if is_standby { "Withdraw standby" } else { "Withdraw offer" })
      expect tab.texts(css("dialog h2, dialog p"))
        == [if is_standby { "Withdraw your standby?" } else { "Withdraw your offer?" }]
      tab.click("Withdraw")
      expect tab.is_visible(stale_look) == is_refused
      entry = term.entry(logic)
      expect is_refused
        == if is_standby { entry.standbys.size == 1 } else { entry.offer is not none }
    }
  })
}

test "what colleagues do meanwhile doesn't stop a withdrawal, which says what it would block" {
  play(() => {
    (term, ann, cy) = (spring(), joined("Ann"), joined("Cy"))
    term.offer(ann, logic, [])
    tab = duty_page(term, ann, logic)
    term.offer(joined("Bo"), ethics, [logic])
    term.stand_by(cy, logic, [])
    wait(2s)

    // Nothing relies on a standby.
    cys = duty_page(term, cy, logic)
    cys.click("Withdraw standby")
    expect cys.texts(css("dialog h2, dialog p")) == ["Withdraw your standby?"]

    tab.click("Withdraw offer")
    expect tab.is_visible("That would block Ethics.")
    tab.click("Withdraw")
    expect term.entry(logic).status is :vacant and term.ids_with(:blocked) == [ethics]
    expect term.standing_by_for(logic) == ["Cy"]
  })
}

// ## Any decision, after anything

// What the head is doing, and what a colleague does in that time. A target is the offer or the
// standby that's about to be decided on.
type Doing = watching | dozing | offline | signed_out | saving | saving_as_it_was | undoing
type Change = nothing | target | other_duty

test "a decision is refused once just if a colleague has changed what it's about" (
  decision: Decision,
  steps: List<(Doing, Change)>,
) {
  set_time_limit(5m)
  play(() => {
    var term = spring()
    (ann, bo) = (joined("Ann"), joined("Bo"))
    term.offer(ann, logic, [])
    term.stand_by(bo, logic, [])
    if decision is :release | :hand_over { term.adopt() }
    term.offer(ann, exams, [ethics])
    is_adopting = decision is :adopt
    tab = if is_adopting {
      outcome_page(term, term.head)
    } else {
      duty_page(term, term.head, logic)
    }

    taken = steps[..min(steps.size, 4)]
    for turn, (doing, change) in taken {
      note: Text = "Note {turn}"
      act(edit term, tab, doing, is_adopting, note, it => match change {
        :nothing => {}
        :target if decision is :adopt | :decline => _ = ann.send(it.changing_note(logic, note))
        :target => _ = bo.send(it.changing_standby(logic, "Bo", Pledge { note }))
        :other_duty => _ = ann.send(it.changing_note(exams, note))
      })
    }

    // A decline is about one offer or standby, and the others are about the whole term.
    is_stale = taken.any(((_, change)) => {
      change is :target or (change is :other_duty and decision is not :decline | :decline_standby)
    })

    before = term.board()
    tab.click(decision.button)
    if not is_adopting { tab.type(reason_field, "It can't wait.") }
    tab.click(decision.verb)
    expect tab.is_visible(stale_look) == is_stale
    if is_stale {
      expect term.board() == before
      if is_adopting { tab.click(decision.button) }
      tab.click(decision.verb)
    }

    expect term.board().offers_revision == before.offers_revision + 1
  })
}

// On a duty's page, what the head saves is a standby of their own.
fn act(
  edit term: TestTerm,
  tab: BrowserTab,
  doing: Doing,
  is_adopting: Bool,
  text: Str,
  meanwhile: fn(TestTerm),
) {
  match doing {
    :watching | :dozing => meanwhile(term)
    :offline => {
      tab.set_network(:offline)
      meanwhile(term)
      wait(5s)
      tab.set_network(:ok)
    }
    :signed_out => while_signed_out(edit term, tab, meanwhile)
    _ if is_adopting => save_slowly(tab, doing is :undoing, text, () => meanwhile(term))
    else => {
      button = begin_own_standby(tab, doing, text)
      tab.set_network(:late_request(1s))
      tab.click(button)
      meanwhile(term)
    }
  }

  wait(if doing is :dozing { 11m } else { 10s })
}

// Returns the button that will send it.
fn begin_own_standby(tab: BrowserTab, doing: Doing, note: Str) -> Text {
  if tab.is_visible("Stand by for this duty") {
    tab.click("Stand by for this duty")
    "Stand by"
  } else if doing is :undoing {
    tab.click("Withdraw standby")
    "Withdraw"
  } else {
    tab.click("Change standby")
    if doing is :saving { tab.type(note_field, note) }
    "Save"
  }
}

// ## Edits to duties

fn lengthen_library(term: TestTerm) {
  listed = term.entry(library).duty
  longer = Duty { ..listed, hours: listed.hours + 100 }
  _ = term.head.send(Server.duties.change(term.id, library, Edit.of(listed, longer)))
}

type Hearing = at_once | on_signing_in | from_the_refusal

test "each form is refused once after an edit to a duty, however its page hears of that" {
  set_time_limit(5m)
  play(() => {
    (term, bo, form, hearing) = (spring(), joined("Bo"), each(Form.all), each(Hearing.all))
    (tab, revision) = (open_form(term, bo, logic, form), term.board().offers_revision)
    tab.type(note_field, "Mornings")
    match hearing {
      :at_once => {
        lengthen_library(term)
        wait(2s)
      }
      :on_signing_in => away_from(tab, "Bo", () => lengthen_library(term))
      :from_the_refusal => tab.set_network(:late_request(1s))
    }

    tab.click(form.button)
    if hearing is :from_the_refusal { lengthen_library(term) }
    wait(5s)
    expect term.board().offers_revision == revision and tab.count(css(".form-error")) == 1
    tab.click(form.button)
    expect term.board().offers_revision == revision + 1 and tab.is_visible("Mornings")
  })
}

test "signing in again doesn't hide an edit from a duty's removal" {
  play(() => {
    var term = spring()
    tab = duty_page(term, term.head, library)
    while_signed_out(edit term, tab, it => lengthen_library(it))
    for is_refused in [true, false] {
      tab.click("Remove duty")
      tab.click("Remove")
      expect tab.is_visible(stale_look) == is_refused
      expect (term.board().find(library) is not none) == is_refused
    }
  })
}

test "the head's own edit stops neither their offer nor their removal" {
  play(() => {
    (term, is_removing) = (spring(), each(false, true))
    tab = duty_page(term, term.head, library)
    tab.click("Edit duty")

    // The form stops the first of these, which mustn't leave the rest waiting for it.
    for hours in ["0", "20"] {
      tab.type("Hours in the term", hours)
      tab.click("Save")
    }

    expect term.entry(library).duty.hours == 20
    tab.click(if is_removing { "Remove duty" } else { "Make this offer" })
    if is_removing { tab.click("Remove") }
    expect term.board().find(library)?.status == if is_removing { none } else { some(:standing) }
  })
}
