// Standbys, through the page.
import test_tabs { BrowserTab, becomes_true, css, wait }
import server/scenarios { TestClient }
import ../share/duty { Pledge }
import ./account { joined }
import ./faculty { ethics, exams, library, logic, on_condition, spring }
import ./main { play }
import ./people { invited }
import ./screens {
  Form, board_page, conditions_field, decide_in, duty_page, name_condition, note_field, open_form,
  outcome_page, reason_field,
}
import ./terms

with scenarios, test_tabs

test "each standby says whether it would stand, and what it would unblock or block" {
  play(() => {
    (term, ann) = (spring(), joined("Ann"))
    term.offer(ann, logic, [])
    term.offer(joined("Bo"), ethics, [logic])
    term.stand_by(joined("Di"), logic, [], note: "Mornings")
    term.stand_by(joined("Cy"), logic, [library])
    tab = duty_page(term, ann, logic)
    blocked = "This standby would be blocked until someone offers to take Library."
    expect tab.texts(css(".standby .row strong")) == ["Di", "Cy"] and tab.is_visible("Mornings")
    expect tab.texts(css(".standby .pledge"))
      == ["I'll take Logic, with no conditions.", "I'll take Logic, if Library is covered."]
    expect tab.texts(css(".standby .note"))
      == ["This standby would stand.", "{blocked} It would block Ethics too."]
    expect outcome_page(term, ann).count(css("#remedies")) == 0

    ann.send(term.withdrawing(logic))
    tab.reload()
    expect tab.texts(css(".standby .note"))
      == ["This standby would stand. It would unblock Ethics.", blocked]
  })
}

test "a standby for an adopted duty says whether the handover would work, or why not" {
  play(() => {
    (term, (ann, ann_id), (di, di_id)) = (spring(), invited("Ann"), invited("Di"))
    term.offer(ann, logic, [ethics])
    term.offer(ann, ethics, [logic])
    term.adopt()
    term.offer(di, exams, [])
    term.stand_by(joined("Bo"), logic, [])
    term.stand_by(joined("Cy"), logic, [ethics, exams])
    term.stand_by(di, logic, [])
    term.set_disabled(ann_id, true)
    term.set_role(di_id, :office)

    (tab, refused) = (duty_page(term, di, logic), "The handover would be refused.")
    on_ann = "The standby would rely on Ann's offer for Ethics, but Ann's account is disabled."
    expect tab.texts(css(".standby .note")) == [
      "The handover would work.",
      "{refused} The standby names Exams, which isn't adopted. {on_ann}",
      "{refused} The standby can't be brought in, since Di is now in the office.",
    ]

    term.head.send(Server.terms.set_closed(term.id, true))
    tab.reload()
    expect tab.texts(css(".standby .note"))[0] == "{refused} This term is closed."
    expect tab.count(css(".standby")) == 3 and tab.count(css(".absence, main button")) == 0
  })
}

test "a standby is marked as an unadopted offer would be, and its lecturer's adopted duty isn't" {
  play(() => {
    (term, (di, di_id), is_disabled) = (spring(), invited("Di"), each(true, false))
    term.offer(di, library, [])
    term.adopt()
    term.offer(joined("Ann"), logic, [])
    for lecturer in [joined("Bo"), di] { term.stand_by(lecturer, logic, []) }
    if is_disabled { term.set_disabled(di_id, true) } else { term.set_role(di_id, :office) }

    tab = duty_page(term, term.head, logic)
    expect tab.texts(css(".standby:has(.absence) .row strong")) == ["Di"]
    expect tab.texts(css(".absence"))
      == [if is_disabled { "Account disabled" } else { "Now in the office" }]
    expect tab.has_text(css(".standby:has(.absence) .note"), "can't be brought in, since Di")
    expect tab.is_disabled("Bring in Di") and not tab.is_disabled("Bring in Bo")
    tab.visit("/terms/{term.id}/duties/{library}")
    expect tab.count(css(".absence")) == if is_disabled { 1 } else { 0 }
  })
}

test "the head is shown which standby keeps a duty from being edited" {
  play(() => {
    (term, ann) = (spring(), joined("Ann"))
    term.offer(ann, logic, [])
    term.stand_by(joined("Cy"), logic, [library])
    ann.send(term.withdrawing(logic))
    tab = duty_page(term, term.head, each(logic, library))
    expect not tab.is_visible("Edit duty") and not tab.is_visible("Remove duty")
    expect tab.texts(css("main > header small"))
      == ["This duty can't be edited while a standby for Logic takes it or names it."]
  })
}

// ## The forms

test "a lecturer sees what their standby would do, makes it, changes it and withdraws it" {
  play(() => {
    term = spring()
    term.offer(joined("Ann"), logic, [library])
    term.offer(joined("Bo"), ethics, [logic])
    tab = duty_page(term, joined("Cy"), logic)
    tab.click("Stand by for this duty")
    expect tab.texts(css("form .note")) == ["This standby would stand. It would unblock Ethics."]
    tab.type(conditions_field, "Exams")
    tab.click("Stand by")
    expect tab.is_visible("Pick that duty from the list, or clear what you've typed.")
    name_condition(tab, "Exa")
    expect tab.texts(css("form .note"))
      == ["This standby would be blocked until someone offers to take Exams."]
    tab.click("Stand by")
    expect term.entry(logic).standbys[0].pledge == on_condition([exams])
    expect tab.count(css("form")) == 0 and not tab.is_visible("Stand by for this duty")

    tab.click("Change standby")
    tab.click(css(".chip-remove"))
    tab.click("Save")
    expect tab.texts(css(".standby .pledge")) == ["I'll take Logic, with no conditions."]
    tab.click("Withdraw standby")
    tab.click("Withdraw")
    expect term.entry(logic).standbys.is_empty() and tab.is_visible("Stand by for this duty")
  })
}

test "each form has its own hint and buttons" {
  play(() => {
    form = each(Form.all)
    tab = open_form(spring(), joined("Bo"), logic, form)
    expected: List<Text> = match form {
      :offer => ["You can change or withdraw it until the head adopts it.", "Make this offer"]
      :standby => [
        "You can change or withdraw it until the head brings it in. If the duty is adopted by then, that binds you at once.",
        "Cancel",
        "Stand by",
      ]
      :change_offer | :change_standby => ["Cancel", "Save"]
    }

    expect tab.texts(css("form footer > *")) == expected
  })
}

test "the form forecasts a handover, and warns of a leaver, but not of the outgoing one" {
  play(() => {
    (term, (ann, ann_id)) = (spring(), invited("Ann"))
    for duty in [logic, library] { term.offer(ann, duty, []) }
    term.offer(joined("Bo"), ethics, [logic])
    term.adopt()
    term.set_disabled(ann_id, true)
    tab = duty_page(term, joined("Cy"), logic)
    tab.click("Stand by for this duty")
    name_condition(tab, "Eth")
    expect tab.texts(css("form .note, form .alert")) == ["The handover would work."]
    name_condition(tab, "Lib")
    on_ann = "standby would rely on Ann's offer for Library, but Ann's account is disabled."
    expect tab.texts(css("form .note, form .alert"))
      == ["The handover would be refused. The {on_ann}"]

    term.offer(term.head, exams, [])
    tab.visit("/terms/{term.id}/duties/{exams}")
    tab.click("Stand by for this duty")
    name_condition(tab, "Lib")
    expect tab.texts(css("form .note, form .alert"))
      == ["This standby would stand.", "This {on_ann}"]
  })
}

test "there's no form for the duty's own lecturer or the office, which can still withdraw" {
  play(() => {
    (term, ann, (di, di_id)) = (spring(), joined("Ann"), invited("Di"))
    for duty in [logic, ethics] { term.offer(ann, duty, []) }
    term.stand_by(di, logic, [])
    term.set_role(di_id, :office)
    expect duty_page(term, ann, logic).count(css("#standbys button")) == 0
    expect duty_page(term, di, ethics).count(css("#standbys")) == 0
    expect duty_page(term, di, logic).texts(css("main button")) == ["Withdraw standby"]
  })
}

test "either standby form keeps its draft until it's sent or canceled" {
  play(() => {
    (term, cy, is_new, is_sent) = (spring(), joined("Cy"), each(true, false), each(true, false))
    term.offer(joined("Ann"), logic, [])
    if not is_new { term.stand_by(cy, logic, []) }
    tab = duty_page(term, cy, logic)
    tab.click(if is_new { "Stand by for this duty" } else { "Change standby" })
    name_condition(tab, "Eth")
    tab.type(note_field, "Mornings")
    tab.reload()
    tab.click(if not is_sent { "Cancel" } else if is_new { "Stand by" } else { "Save" })
    tab.reload()
    expect tab.count(css("form")) == 0 and not tab.has_text(css("main"), "hasn't been saved")
    pledge = Pledge { ..on_condition([ethics]), note: "Mornings" }
    expect term.entry(logic).standbys.any(it => it.pledge == pledge) == is_sent
  })
}

test "a vacant duty's offer and a change to one's standby are separate forms" {
  play(() => {
    (term, ann, cy) = (spring(), joined("Ann"), joined("Cy"))
    term.offer(ann, logic, [])
    term.stand_by(cy, logic, [])
    ann.send(term.withdrawing(logic))
    tab = duty_page(term, cy, logic)
    expect tab.has_text(css(".hint"), "This ends your standby.")
    tab.click("Change standby")
    tab.type(css("#standby-conditions"), "Eth")
    tab.click(css("[role=option]"))
    tab.click("Save")
    expect term.entry(logic).standbys[0].pledge == on_condition([ethics])
    tab.click("Make this offer")
    expect term.entry(logic).offer?.pledge == Pledge {} and tab.count(css("#standbys")) == 0
  })
}

test "a lecturer is told if their standby is brought in while they're changing it" {
  play(() => {
    (term, cy) = (spring(), joined("Cy"))
    term.offer(joined("Ann"), logic, [])
    term.adopt()
    term.stand_by(cy, logic, [])
    tab = duty_page(term, cy, logic)
    tab.click("Change standby")
    name_condition(tab, "Eth")
    term.bring_in(logic, "Cy")
    expect becomes_true(2s, () => tab.is_visible("Agreed in adoption 2."))
    expect tab.is_visible("This doesn't include the change that you had begun.")
  })
}

// ## The head's decisions

test "the head declines one standby, and is told what bringing in another will do" {
  play(() => {
    term = spring()
    term.offer(joined("Ann"), logic, [library])
    term.offer(joined("Bo"), ethics, [logic])
    term.stand_by(joined("Di"), logic, [])
    term.stand_by(joined("Cy"), logic, [], note: "Mornings")
    tab = duty_page(term, term.head, logic)
    decide_in(tab, "Decline standby from Di", "Decline", "Di has enough.")
    expect term.standing_by_for(logic) == ["Cy"]

    tab.click("Bring in Cy")
    expect tab.texts(css("dialog p")) == [
      "I'll take Logic, with no conditions.",
      "Mornings",
      "This standby would stand. It would unblock Ethics.",
      "Ann's offer will end. These words will become Cy's offer, which binds nobody until it's adopted.",
    ]
    tab.type(reason_field, " ")
    tab.click("Bring in")
    expect tab.is_visible("Give a reason, in up to 500 characters.")
    tab.type(reason_field, "Library won't be filled.")
    tab.click("Bring in")
    expect tab.texts(css(".offer .row strong")) == ["Cy"]
      and tab.count(css("dialog, .standby")) == 0
  })
}

test "the head is told what a handover will do, and is stopped if the standby changes meanwhile" {
  play(() => {
    (term, bo, cy) = (spring(), joined("Bo"), joined("Cy"))
    term.offer(joined("Ann"), logic, [])
    term.offer(bo, ethics, [logic])
    term.adopt()
    term.offer(bo, exams, [logic])
    term.stand_by(cy, logic, [])
    term.stand_by(bo, logic, [exams])
    tab = duty_page(term, term.head, logic)
    expect tab.is_disabled("Hand over to Bo")
    tab.click("Hand over to Cy")
    expect tab.texts(css(".effect")) == [
      "Ann will be released, and Cy will be bound to these words at once, under the next adoption number. Ethics will stay adopted, and take that number too.",
    ]
    tab.type(reason_field, "Ann is ill.")

    // The page may or may not have heard of the change.
    change = term.changing_standby(logic, "Cy", Pledge { note: "Only in May" })
    if each(true, false) {
      _ = cy.send(change)
      wait(2s)
      tab.click("Hand over")
    } else {
      tab.set_network(:late_request(2s))
      tab.click("Hand over")
      _ = cy.send(change)
      tab.set_network(:ok)
    }

    wait(10s)
    expect tab.has_text(css("dialog"), "has changed since")
      and term.entry(logic).lecturer() == "Ann"
    expect tab.has_text(css("dialog"), "Only in May")
    tab.click("Hand over")
    expect tab.is_visible("Agreed in adoption 2.") and term.entry(logic).lecturer() == "Cy"
  })
}

test "the head has a lecturer's buttons on their own offer or standby, and can hand over to it" {
  play(() => {
    term = spring()
    term.offer(joined("Ann"), logic, [])
    tab = duty_page(term, term.head, ethics)
    tab.click("Make this offer")
    expect tab.texts(css("main button")) == ["Change offer", "Withdraw offer"]
    term.adopt()
    expect becomes_true(2s, () => tab.texts(css("main button")) == ["Release from this duty"])

    tab.visit("/terms/{term.id}/duties/{logic}")
    for button in ["Stand by for this duty", "Stand by"] { tab.click(button) }
    expect tab.texts(css(".standby button"))
      == ["Hand over to Head of department", "Change standby", "Withdraw standby"]
    decide_in(tab, "Hand over to Head of department", "Hand over", "Ann is ill.")
    expect term.entry(logic).adopted_in == 2 and term.entry(ethics).adopted_in == 1
  })
}

// ## The term's other screens

test "a standby is listed and counted, but has no hours, and what stands says what it would unblock" {
  play(() => {
    (term, cy) = (spring(), joined("Cy"))
    term.offer(joined("Ann"), logic, [library])
    term.offer(joined("Bo"), ethics, [logic])
    term.stand_by(cy, logic, [])
    tab = board_page(term, cy)
    expect tab.texts(css("tbody tr:has(.standby-count)"))
      == ["Logic Course 10 Ann if Library is covered 1 standby Blocked"]
    expect tab.texts(css("#own-offers li")) == ["Logic Standing by, with no conditions Standby"]
    tab.click("Workload")
    expect tab.texts(css("tbody tr")) == ["Ann 0 0 10", "Bo 0 0 10"]
    tab.click("What stands")
    expect tab.is_visible("Nothing is ready to adopt")
    expect tab.texts(css("#remedies li"))
      == ["Logic Cy, with no conditions It would unblock Ethics."]
    tab.click(css("#remedies a"))
    expect tab.texts(css(".standby .row strong")) == ["Cy"]
  })
}

test "what stands lists standbys by what they'd unblock, then by title, and then by age" {
  play(() => {
    (term, ann, bo, cy) = (spring(), joined("Ann"), joined("Bo"), joined("Cy"))
    for duty in [logic, exams] { term.offer(ann, duty, [library]) }
    term.offer(ann, ethics, [logic])
    term.stand_by(cy, exams, [])
    term.stand_by(bo, exams, [])
    term.stand_by(bo, ethics, [])
    term.stand_by(cy, ethics, [logic])  // This one would be blocked.
    term.stand_by(bo, logic, [ethics])  // This one would close a circle.
    tab = outcome_page(term, ann)
    expect tab.texts(css("#remedies li")) == [
      "Logic Bo, if Ethics is covered It would unblock Ethics.",
      "Ethics Bo, with no conditions",
      "Exams Cy, with no conditions",
      "Exams Bo, with no conditions",
    ]

    term.offer(ann, library, [])
    expect becomes_true(2s, () => tab.count(css("#remedies")) == 0)
  })
}

test "a vacant duty keeps its standbys, and what stands leaves out one that's marked" {
  play(() => {
    (term, ann, bo, cy, (di, di_id)) =
      (spring(), joined("Ann"), joined("Bo"), joined("Cy"), invited("Di"))
    term.offer(ann, logic, [])
    for lecturer in [copy bo, copy cy, copy di] { term.stand_by(lecturer, logic, []) }
    term.set_role(di_id, :office)
    ann.send(term.withdrawing(logic))
    expect board_page(term, bo).texts(css("tbody tr")).last()
      == "Logic Course 10 Make an offer 3 standbys No offer"
    tab = board_page(term, di)
    expect tab.texts(css("tbody tr")).last() == "Logic Course 10 3 standbys No offer"
    expect tab.texts(css("#own-offers a")) == ["Logic"]
    tab.click("What stands")
    expect tab.texts(css("#remedies small")) == ["Bo, with no conditions", "Cy, with no conditions"]
    expect term.bring_in(logic, "Di") fails e and e.message.contains("Di is now in the office")

    lines = term.history().size
    term.offer(cy, logic, [])
    expect term.history().size == lines + 1 and term.standing_by_for(logic) == ["Bo", "Di"]
    term.adopt()
    term.head.send(Server.terms.set_closed(term.id, true))
    expect bo.send(term.withdrawing_standby(logic, "Bo")) fails e and e.message.contains("closed")
    expect term.bring_in(logic, "Bo") fails e and e.message.contains("closed")
  })
}

test "an obstacle, and the dialog for a release, mention the duty's unmarked standbys" {
  play(() => {
    (term, (ann, ann_id), (di, di_id)) = (spring(), invited("Ann"), invited("Di"))
    term.offer(ann, logic, [])
    term.adopt()
    term.offer(joined("Bo"), ethics, [logic])
    term.set_disabled(ann_id, true)
    for lecturer in [joined("Cy"), di] { term.stand_by(lecturer, logic, []) }
    tab = outcome_page(term, term.head)
    expect tab.texts(css("#obstacles small"))[1] == "Cy and Di are standing by for it."

    term.set_disabled(di_id, true)
    wait(3s)
    expect tab.texts(css("#obstacles li")) == [
      "Logic Ann's account is disabled. Hand Logic over or release them first. Cy is standing by for it.",
    ]
    tab.click(css("#obstacles a"))
    tab.click("Release from this duty")
    expect tab.texts(css("dialog p"))[1]
      == "Cy is standing by for it. A handover would keep everyone else bound."
  })
}
