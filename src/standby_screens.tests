// Standbys, through the page.
import test_tabs { BrowserTab, css }
import server/scenarios { TestClient }
import ../share/settling { DutyId }
import ./account { joined }
import ./faculty { TestTerm, ethics, exams, library, logic, spring }
import ./main { play }
import ./people { invited }
import ./terms

with scenarios, test_tabs

fn duty_page(term: TestTerm, viewer: TestClient, duty: DutyId) -> BrowserTab {
  viewer.open_tab("/terms/{term.id}/duties/{duty}")
}

test "each standby says whether it would stand, and what it would unblock or block" {
  play(() => {
    (term, ann) = (spring(), joined("Ann"))
    term.offer(ann, logic, [])
    term.offer(joined("Bo"), ethics, [logic])
    term.stand_by(joined("Di"), logic, [], note: "Mornings")
    term.stand_by(joined("Cy"), logic, [library])
    tab = duty_page(term, ann, logic)
    blocked = "This standby would be blocked until someone offers to take Library."
    expect tab.texts(css(".standby .row strong")) == ["Di", "Cy"] and tab.is_visible("Mornings")
    expect tab.texts(css(".standby .pledge"))
      == ["I'll take Logic, with no conditions.", "I'll take Logic, if Library is covered."]
    expect tab.texts(css(".standby .note"))
      == ["This standby would stand.", "{blocked} It would block Ethics too."]

    ann.send(term.withdrawing(logic))
    tab.reload()
    expect tab.texts(css(".standby .note"))
      == ["This standby would stand. It would unblock Ethics.", blocked]
  })
}

test "a standby for an adopted duty says whether the handover would work, or why not" {
  play(() => {
    (term, (ann, ann_id), (di, di_id)) = (spring(), invited("Ann"), invited("Di"))
    term.offer(ann, logic, [ethics])
    term.offer(ann, ethics, [logic])
    term.adopt()
    term.offer(di, exams, [])
    term.stand_by(joined("Bo"), logic, [])
    term.stand_by(joined("Cy"), logic, [ethics, exams])
    term.stand_by(di, logic, [])
    term.set_disabled(ann_id, true)
    term.set_role(di_id, :office)

    (tab, refused) = (duty_page(term, di, logic), "The handover would be refused.")
    on_ann = "The standby would rely on Ann's offer for Ethics, but Ann's account is disabled."
    expect tab.texts(css(".standby .note")) == [
      "The handover would work.",
      "{refused} The standby names Exams, which isn't adopted. {on_ann}",
      "{refused} The standby can't be brought in, since Di is now in the office.",
    ]

    term.head.send(Server.terms.set_closed(term.id, true))
    tab.reload()
    expect tab.texts(css(".standby .note"))[0] == "{refused} This term is closed."
    expect tab.count(css(".standby")) == 3 and tab.count(css(".absence, main button")) == 0
  })
}

test "a standby is marked as an unadopted offer would be, and its lecturer's adopted duty isn't" {
  play(() => {
    (term, (di, di_id), is_disabled) = (spring(), invited("Di"), each(true, false))
    term.offer(di, library, [])
    term.adopt()
    term.offer(joined("Ann"), logic, [])
    for lecturer in [joined("Bo"), di] { term.stand_by(lecturer, logic, []) }
    if is_disabled { term.set_disabled(di_id, true) } else { term.set_role(di_id, :office) }

    tab = duty_page(term, term.head, logic)
    expect tab.texts(css(".standby:has(.absence) .row strong")) == ["Di"]
    expect tab.texts(css(".absence"))
      == [if is_disabled { "Account disabled" } else { "Now in the office" }]
    expect tab.has_text(css(".standby:has(.absence) .note"), "can't be brought in, since Di")
    tab.visit("/terms/{term.id}/duties/{library}")
    expect tab.count(css(".absence")) == if is_disabled { 1 } else { 0 }
  })
}

test "the head is shown which standby keeps a duty from being edited" {
  play(() => {
    (term, ann) = (spring(), joined("Ann"))
    term.offer(ann, logic, [])
    term.stand_by(joined("Cy"), logic, [library])
    ann.send(term.withdrawing(logic))
    tab = duty_page(term, term.head, each(logic, library))
    expect not tab.is_visible("Edit duty") and not tab.is_visible("Remove duty")
    expect tab.texts(css("main > header small"))
      == ["This duty can't be edited while a standby for Logic takes it or names it."]
  })
}
