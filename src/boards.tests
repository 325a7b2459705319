// A term's screens, through the page.
import calls { Seen }
import test_tabs { BrowserTab, becomes_true, css, in_row, wait }
import server/scenarios
import ../share/duty { Pledge }
import ./account { joined, signed_in }
import ./faculty { autumn, ethics, exams, library, logic, midterm, on_condition, theses }
import ./main { play }
import ./people { invited }
import ./duties
import ./screens { board_page, conditions_field, duty_page, name_condition, note_field }
import ./terms

with scenarios, test_tabs

fn titles(tab: BrowserTab) -> List<Text> { tab.texts(css("tbody .row-link")) }

fn column(tab: BrowserTab, number: Int) -> List<Text> {
  tab.texts(css("tbody tr > :nth-child({number})"))
}

test "the head adds a duty, edits it and removes it" {
  play(() => {
    term = autumn()
    tab = board_page(term, term.head)
    tab.click("Add duties")
    tab.type("Title", "Admissions")
    tab.type("Kind", "Committee")
    tab.type("Hours in the term", "0")
    tab.click("Add")
    expect tab.is_visible("Enter a whole number of hours, from 1 to 2,000.")
    tab.type("Hours in the term", "12")
    tab.click("Add")
    expect tab.is_visible("Admissions has been added.") and tab.value("Title") == ""
    tab.click("Done")
    expect titles(tab) == ["Admissions", "Ethics", "Exams", "Library", "Logic", "Theses"]

    tab.click("Admissions")
    tab.click("Edit duty")
    tab.type("Hours in the term", "15")
    tab.click("Save")
    expect tab.is_visible("Committee · 15 hours")
    tab.click("Remove duty")
    tab.click("Remove")
    expect titles(tab) == ["Ethics", "Exams", "Library", "Logic", "Theses"]
  })
}

test "the head renames a term, closes it and reopens it" {
  play(() => {
    term = autumn()
    tab = board_page(term, term.head)
    tab.click("Rename")
    tab.type("Name", "Michaelmas")
    tab.click("Save")
    tab.click("Close term")
    tab.click("Close it")
    expect tab.texts(css("h1")) == ["Michaelmas"] and not tab.is_visible("Add duties")
    tab.click("Reopen term")
    expect tab.is_visible("Add duties")
  })
}

test "a lecturer isn't offered the head's buttons" {
  play(() => {
    term = autumn()
    tab = board_page(term, joined("ann"))
    expect not tab.is_visible(each("Add duties", "Rename", "Close term"))
    tab.visit("/terms/{term.id}/duties/{logic}")
    expect tab.is_visible("Course · 10 hours") and not tab.is_visible("Edit duty")
    tab.visit("/terms/{term.id}/duties/99")
    expect tab.is_visible("That duty has been removed.")
  })
}

test "a lecturer sees what their offer would do, makes it, changes it and withdraws it" {
  play(() => {
    term = autumn()
    term.offer(joined("bo"), ethics, [logic])
    tab = duty_page(term, joined("ann"), logic)
    expect tab.texts(css("#dependents li")) == ["Ethics bo, if Logic is covered Blocked"]
    name_condition(tab, "eth")
    name_condition(tab, "thes")
    expect tab.is_visible("I'll take Logic, if Ethics and Theses are covered.")
    expect tab.texts(css(".note"))
      == ["This offer would be blocked until someone offers to take Theses."]
    tab.type(note_field, "Mornings, please.")
    tab.click("Make this offer")
    expect tab.has_text(css(".note"), "Set aside in round 1.")
      and tab.is_visible("Mornings, please.")
    expect tab.texts(css("#conditions-named .badge")) == ["Blocked", "No offer"]

    tab.click("Change offer")
    tab.click(css(".chip:nth-child(2) .chip-remove"))
    expect tab.texts(css(".note")) == ["This offer would stand. It would unblock Ethics."]
    tab.click("Save")
    expect term.ids_with(:standing) == [logic, ethics] and tab.is_visible("This offer stands.")

    tab.click("Change offer")
    name_condition(tab, "exa")
    expect tab.has_text(css(".note"), "offers to take Exams. It would block Ethics too.")
    tab.click("Cancel")

    tab.click("Withdraw offer")
    expect tab.is_visible("That would block Ethics.")
    tab.click("Withdraw")
    expect tab.is_visible("Make this offer") and term.entry(logic).status is :vacant
  })
}

test "a blocked offer names the duties at the far end of its chain" {
  play(() => {
    (term, ann) = (autumn(), joined("ann"))
    term.offer(ann, logic, [ethics, library])
    term.offer(ann, ethics, [exams, theses])
    term.offer(ann, library, [])
    tab = duty_page(term, joined("bo"), logic)
    expect tab.texts(css(".note strong")) == ["Set aside in round 2."]
    expect tab.texts(css(".note a")) == ["Exams", "Theses"]
    expect not tab.is_visible(each("Change offer", "Withdraw offer", "Make this offer"))
  })
}

test "of two lecturers who both see a duty as free, the second is told" {
  play(() => {
    (term, ann) = (autumn(), joined("ann"))
    tab = duty_page(term, joined("bo"), logic)
    tab.set_network(:late_request(2s))
    tab.click("Make this offer")
    term.offer(ann, logic, [])
    wait(10s)
    expect tab.is_visible("Someone has just made an offer for this duty.")
    expect tab.texts(css(".offer .row strong")) == ["ann"]
  })
}

test "an offer is made once, whatever the network does" {
  play(() => {
    term = autumn()
    tab = duty_page(term, joined("ann"), logic)
    tab.set_network(each(:lost_request(1), :lost_reply(1), :repeat(5s)))
    tab.click("Make this offer")
    wait(45s)
    expect term.board().offers_revision == 1 and tab.is_visible("This offer stands.")
    expect not tab.has_text(css("body"), "Someone has just")
  })
}

test "an offer that a reload cuts off is said not to be saved, with no other warning" {
  play(() => {
    tab = duty_page(autumn(), joined("ann"), logic)
    name_condition(tab, "Eth")
    tab.set_network(:late_request(2s))
    tab.click("Make this offer")
    tab.reload()
    wait(10s)
    expect tab.is_visible("This wasn't saved. Please send it again.")
    expect not tab.has_text(css("body"), "may not have been saved")
  })
}

test "the board shows each figure and offer, and follows a colleague's change" {
  play(() => {
    (term, ann, bo) = midterm()
    tab = ann.open_tab("/")
    expect tab.texts(css(".legend li"))
      == ["Adopted: 1", "Can stand: 1", "Blocked: 2", "No offer: 1"]
    tab.click("Autumn")
    expect tab.texts(css(".stats dd"))
      == ["1", "10 hours", "1", "20 hours", "2", "120 hours", "1", "160 hours"]
    expect tab.count(css(".tally span")) == 5 and tab.count(css(".tally .is-blocked")) == 2
    expect column(tab, 3) == [
      "bo if Logic is covered",
      "ann if Library and Logic are covered",
      "bo if Theses is covered",
      "ann with no conditions",
      "Make an offer",
    ]
    expect column(tab, 4) == ["Can stand", "Blocked", "Blocked", "Adopted", "No offer"]
    expect tab.texts(css("#own-offers li"))
      == ["Exams Waiting for Theses Blocked", "Logic 10 hours Adopted"]
    expect tab.texts(css("#openings li")) == ["Theses Holds up 2 offers Unblocks 2"]

    _ = ann.send(term.changing(exams, [library, ethics]))
    bo.send(term.withdrawing(ethics))
    by_help: List<Text> = ["Theses Holds up 2 offers Unblocks 1", "Ethics Holds up 1 offer"]
    expect becomes_true(2s, () => tab.texts(css("#openings li")) == by_help)

    term.offer(bo, ethics, [])
    term.offer(bo, theses, [exams])
    expect becomes_true(2s, () => tab.count(css("#openings")) == 0)
    expect column(tab, 4) == ["Can stand", "Can stand", "Can stand", "Adopted", "Can stand"]
  })
}

test "the map draws each undecided link, and replays the rounds" {
  play(() => {
    (term, ann, _) = midterm()
    tab = ann.open_tab("/terms/{term.id}/map")
    expect tab.texts(css(".right li")) == ["Exams ann", "Library bo"]
    expect tab.texts(css(".left li")) == ["Theses No offer"]
    expect tab.count(css(".arrow")) == 2
    expect tab.attribute(css(".group svg"), "aria-label")
      == "Exams needs Library. Library needs Theses."
    expect tab.texts(css(".dot text")) == ["2", "1", "?"]

    // This one leaves the top right dot, which is Exams, just under its center at (140, 42).
    expect tab.attribute(css(".arrow.is-blocked"), "d")?.starts_with("M144.6 61.5 ") == true
    expect tab.is_visible("Round 2 sets aside Exams. Whatever is left stands.")

    tab.click("Replay the rounds")
    expect tab.count(css(".dot.is-standing")) == 2 and tab.count(css(".arrow.is-standing")) == 1
    wait(2s)
    expect tab.is_visible("Round 1 sets aside Library.")
    expect tab.texts(css(".dot text")) == ["1", "?"] and tab.count(css(".arrow.is-blocked")) == 1
    tab.type("Round", "0")
    wait(5s)
    expect tab.is_visible("Begin by supposing that every offer stands.")
  })
}

test "separate circles are drawn apart, and are gone once they're adopted" {
  play(() => {
    (term, ann) = (autumn(), joined("ann"))
    for (duty, named) in [(logic, exams), (exams, logic), (ethics, theses), (theses, ethics)] {
      term.offer(ann, duty, [named])
    }

    tab = ann.open_tab("/terms/{term.id}/map")
    expect tab.texts(css(".group a")) == ["Theses", "Ethics", "Logic", "Exams"]
    expect tab.count(css(".group")) == 2 and tab.count(css(".arrow.is-standing")) == 4
    term.adopt()
    expect becomes_true(2s, () => tab.count(css(".group")) == 0)
  })
}

test "the workload adds up each lecturer's hours, and the download has only what's adopted" {
  play(() => {
    (term, ann, bo) = midterm()
    term.offer(bo, theses, [])
    _ = ann.send(term.changing(exams, []))
    _ = bo.send(term.changing(library, [ethics]))
    bo.send(term.withdrawing(ethics))
    tab = ann.open_tab("/terms/{term.id}/workload")
    expect tab.texts(css("tbody tr")) == ["ann Logic 10 40 0", "bo 0 160 80"]
    expect tab.attribute(in_row("ann", css(".load")), "viewBox") == "0 0 240 1"
    expect tab.attribute(in_row("bo", css("rect.is-blocked")), "x") == "160"
    expect tab.attribute(in_row("bo", css("rect.is-blocked")), "width") == "80"

    tab.click("Download adopted duties")
    expect tab.downloads()[0].name == "Autumn.csv"
    expect tab.downloads()[0]
      .text()
      .ends_with("Duty,Kind,Hours,Lecturer\r\nLogic,Course,10,ann\r\n")
  })
}

test "every screen has something to say about a term with no duties" {
  play(() => {
    head = signed_in("admin")
    tab = head.open_tab("/terms/{head.send(Server.terms.start("Autumn"))}")
    for (name, words) in [
      ("What stands", "Nothing is ready to adopt"),
      ("Map", "it will be drawn here"),
      ("Workload", "Nobody has made an offer yet."),
      ("History", "will be recorded here"),
      ("Duties", "No duties yet"),
    ] {
      tab.click(name)
      expect tab.has_text(css("main"), words)
    }
  })
}

test "there's no form for the office, or for anyone once the term is closed" {
  play(() => {
    (term, ann, _) = midterm()
    clerk = duty_page(term, invited("clerk", :office).0, theses)
    expect clerk.is_visible("Nobody has offered to take this duty.")

    term.head.send(Server.terms.set_closed(term.id, true))
    tab = duty_page(term, each(ann, term.head), each(logic, exams, theses))
    expect tab.count(css("main h1")) == 1 and tab.count(css("main button")) == 0
  })
}

test "a condition that's typed but not picked doesn't make an unconditional offer" {
  play(() => {
    term = autumn()
    tab = duty_page(term, joined("ann"), logic)
    tab.type(conditions_field, "Ethics")
    tab.click("Make this offer")
    expect term.entry(logic).status is :vacant
    expect tab.is_visible("Pick that duty from the list, or clear what you've typed.")
    name_condition(tab, "Eth")
    tab.click("Make this offer")
    expect term.entry(logic).status is :blocked
  })
}

test "conditions that have been picked are still there after a look at another duty" {
  play(() => {
    (term, ann, _) = midterm()
    tab = duty_page(term, ann, theses)
    name_condition(tab, "Eth")
    tab.click("Library")
    tab.back()
    tab.click("Make this offer")
    expect term.entry(theses).offer?.pledge == on_condition([ethics])
  })
}

type Detour = reload | link_and_back | link_and_link | close_tab

test "either offer form saves all that was entered, however the lecturer left it meanwhile" {
  play(() => {
    ((term, ann, _), is_new) = (midterm(), each(true, false))
    duty = if is_new { theses } else { exams }
    address: Text = "/terms/{term.id}/duties/{duty}"
    var tab = ann.open_tab(address)
    if not is_new { tab.click("Change offer") }
    name_condition(tab, "Eth")
    tab.type(note_field, "Mornings, please.")
    match each(Detour.all) {
      :reload => tab.reload()
      :link_and_back => {
        tab.click("Autumn")
        tab.back()
      }
      :link_and_link => {
        tab.click("Autumn")
        tab.click(css("tbody .row-link", text: term.entry(duty).duty.title))
      }
      :close_tab => {
        tab.close()
        tab = ann.open_tab(address)
      }
    }

    tab.click(if is_new { "Make this offer" } else { "Save" })
    pledge = on_condition(if is_new { [ethics] } else { [logic, library, ethics] })
    expect term.entry(duty).offer?.pledge == Pledge { ..pledge, note: "Mornings, please." }

    // What has been saved doesn't come back as a draft.
    ann.send(term.withdrawing(duty))
    tab.reload()
    expect tab.has_text(css(".pledge"), "with no conditions")
    expect not tab.has_text(css("main"), "hasn't been saved")
  })
}

test "a lecturer is told if their offer is adopted while they're adding a condition" {
  play(() => {
    (term, _, bo) = midterm()
    tab = duty_page(term, bo, ethics)
    tab.click("Change offer")
    name_condition(tab, "Thes")
    term.adopt()
    expect becomes_true(2s, () => tab.is_visible("Agreed in adoption 2."))
    expect tab.has_text(css("main"), "hasn't been saved")
    expect tab.is_visible("This doesn't include the change that you had begun.")
    tab.click("Discard")
    expect not tab.has_text(css("main"), "you had begun")
  })
}

test "a change that was canceled doesn't come back" {
  play(() => {
    (term, _, bo) = midterm()
    tab = duty_page(term, bo, ethics)
    tab.click("Change offer")
    name_condition(tab, "Thes")
    tab.click("Cancel")
    tab.reload()
    tab.click("Change offer")
    expect tab.is_visible("I'll take Ethics, if Logic is covered.")
  })
}

test "the form doesn't say that an offer would stand once a duty that it names has been removed" {
  play(() => {
    term = autumn()
    tab = duty_page(term, joined("ann"), logic)
    name_condition(tab, "Eth")
    term.head.send(Server.duties.remove(term.id, ethics, Seen.of(term.entry(ethics).duty)))
    expect becomes_true(2s, () => tab.is_visible("I'll take Logic, if a removed duty is covered."))
    expect tab.texts(css(".note")) == ["This offer can't be made while it names a removed duty."]
    tab.click(css(".chip-remove"))
    expect tab.texts(css(".note")) == ["This offer would stand."]
  })
}
