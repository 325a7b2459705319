// A dialog whose decision was saved never makes a second one.
import test_tabs { BrowserTab, css, wait }
import server/scenarios
import ./account { joined }
import ./faculty { TestTerm, logic, spring }
import ./main { play }
import ./people { invited }
import ./standby_screens { duty_page, reason_field }

with scenarios, test_tabs

// The decision is saved, but the tab only hears so after `meanwhile`.
fn decide_unheard(tab: BrowserTab, button: Str, verb: Str, meanwhile: fn()) {
  tab.click(button)
  tab.type(reason_field, "Ann, you are on leave.")
  tab.set_network(:lost_reply(1))
  tab.click(verb)
  tab.set_network(:offline)
  meanwhile()
  wait(5s)
  tab.set_network(:ok)
  wait(20s)
}

test "a decline's dialog closes though the duty has had another offer" {
  play(() => {
    (term, ann, is_ann_again) = (spring(), joined("Ann"), each(false, true))
    next = if is_ann_again { copy ann } else { joined("Bo") }
    term.offer(ann, logic, [])
    tab = duty_page(term, term.head, logic)
    decide_unheard(tab, "Decline offer", "Decline", () => {
      term.offer(next, logic, [])
      if is_ann_again { _ = ann.send(term.changing_note(logic, "I'm back")) }
    })

    expect tab.count(css("dialog")) == 0
    expect term.entry(logic).lecturer() == if is_ann_again { "Ann" } else { "Bo" }
    expect term.history().count(line => line.event is :declined(_, _)) == 1
    tab.click("Decline offer")
    expect tab.value(reason_field) == ""
  })
}

test "a release's dialog closes though the duty has been adopted again" {
  play(() => {
    (term, bo) = (spring(), joined("Bo"))
    for_other_head = TestTerm { id: term.id, head: invited("Di", :head).0 }
    term.offer(joined("Ann"), logic, [])
    term.adopt()
    tab = duty_page(term, term.head, logic)
    decide_unheard(tab, "Release from this duty", "Release", () => {
      term.offer(bo, logic, [])
      for_other_head.adopt()
    })

    expect tab.count(css("dialog")) == 0
    expect term.entry(logic).lecturer() == "Bo" and term.entry(logic).adopted_in == 2
  })
}

test "the dialog for declining a standby closes though its lecturer has stood by again" {
  play(() => {
    (term, cy) = (spring(), joined("Cy"))
    term.offer(joined("Ann"), logic, [])
    term.stand_by(cy, logic, [])
    tab = duty_page(term, term.head, logic)
    decide_unheard(tab, "Decline standby from Cy", "Decline", () => term.stand_by(cy, logic, []))
    expect tab.count(css("dialog")) == 0 and term.standing_by_for(logic) == ["Cy"]
  })
}
