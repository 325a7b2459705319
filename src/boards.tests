// The board and the duty screen, through the page.
import test_tabs { BrowserTab, css }
import server/scenarios
import ./account { joined }
import ./faculty { autumn, logic }
import ./main { play }

with scenarios, test_tabs

pub fn column(tab: BrowserTab, number: Int) -> List<Text> {
  tab.texts(css("tbody tr > :nth-child({number})"))
}

test "the head adds a duty, edits it and removes it" {
  play(() => {
    term = autumn()
    tab = term.head.open_tab("/terms/{term.id}")
    tab.click("Add duties")
    tab.type("Title", "Admissions")
    tab.type("Kind", "Committee")
    tab.type("Hours in the term", "0")
    tab.click("Add")
    expect tab.is_visible("Enter a whole number of hours, from 1 to 2,000.")
    tab.type("Hours in the term", "12")
    tab.click("Add")
    expect tab.is_visible("Admissions has been added.") and tab.value("Title") == ""
    tab.click("Done")
    expect column(tab, 1) == ["Admissions", "Ethics", "Exams", "Logic", "Metaphysics", "Theses"]

    tab.click("Admissions")
    tab.click("Edit duty")
    tab.type("Hours in the term", "15")
    tab.click("Save")
    expect tab.is_visible("Committee · 15 hours")
    tab.click("Remove duty")
    tab.click("Remove")
    expect column(tab, 1) == ["Ethics", "Exams", "Logic", "Metaphysics", "Theses"]
  })
}

test "the head renames a term, closes it and reopens it" {
  play(() => {
    term = autumn()
    tab = term.head.open_tab("/terms/{term.id}")
    tab.click("Rename")
    tab.type("Name", "Michaelmas")
    tab.click("Save")
    tab.click("Close term")
    tab.click("Close it")
    expect tab.texts(css("h1")) == ["Michaelmas"] and not tab.is_visible("Add duties")
    tab.click("Reopen term")
    expect tab.is_visible("Add duties")
  })
}

test "a lecturer isn't offered the head's buttons" {
  play(() => {
    term = autumn()
    tab = joined("ann").open_tab("/terms/{term.id}")
    expect not tab.is_visible(each("Add duties", "Rename", "Close term"))
    tab.visit("/terms/{term.id}/duties/{logic}")
    expect tab.is_visible("Course · 10 hours") and not tab.is_visible("Edit duty")
    tab.visit("/terms/{term.id}/duties/99")
    expect tab.is_visible("That duty has been removed.")
  })
}
