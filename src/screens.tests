// Steps that a person takes on the page, for the scenes to share.
import test_tabs { BrowserTab, css }
import server/scenarios { TestClient }
import ../share/settling { DutyId }
import ./faculty { TestTerm }

// ## Opening a term's screens, each in a new tab

pub fn board_page(term: TestTerm, viewer: TestClient) -> BrowserTab {
  viewer.open_tab("/terms/{term.id}")
}

pub fn outcome_page(term: TestTerm, viewer: TestClient) -> BrowserTab {
  viewer.open_tab("/terms/{term.id}/outcome")
}

pub fn history_page(term: TestTerm, viewer: TestClient) -> BrowserTab {
  viewer.open_tab("/terms/{term.id}/history")
}

pub fn duty_page(term: TestTerm, viewer: TestClient, duty: DutyId) -> BrowserTab {
  viewer.open_tab("/terms/{term.id}/duties/{duty}")
}

// ## A lecturer's forms

pub const conditions_field = "Only if these duties are covered"
pub const note_field = "A note for colleagues"

pub table Form   | opener: Str              | button: Str {
  offer          | ""                       | "Make this offer"
  standby        | "Stand by for this duty" | "Stand by"
  change_offer   | "Change offer"           | "Save"
  change_standby | "Change standby"         | "Save"
}

// Opens that form on the duty's page, after making any offer or standby that it needs.
pub fn open_form(term: TestTerm, lecturer: TestClient, duty: DutyId, form: Form) -> BrowserTab {
  if form is :standby | :change_standby { term.offer(term.head, duty, []) }
  if form is :change_offer { term.offer(lecturer, duty, []) }
  if form is :change_standby { term.stand_by(lecturer, duty, []) }
  tab = duty_page(term, lecturer, duty)
  if form is not :offer { tab.click(form.opener) }
  tab
}

pub fn name_condition(tab: BrowserTab, title: Str) {
  tab.type(conditions_field, title)
  tab.click(css("[role=option]"))
}

// ## The head's decisions

pub const reason_field = "A reason, which everyone can read"

// `button` opens the decision's dialog, and `verb` sends it. Any standby here is Bo's.
pub table Decision | button: Str               | verb: Str {
  adopt            | "Adopt what stands"       | "Adopt"
  decline          | "Decline offer"           | "Decline"
  decline_standby  | "Decline standby from Bo" | "Decline"
  release          | "Release from this duty"  | "Release"
  bring_in         | "Bring in Bo"             | "Bring in"
  hand_over        | "Hand over to Bo"         | "Hand over"
}

pub fn adopt_in(tab: BrowserTab) {
  tab.click("Adopt what stands")
  tab.click("Adopt")
}

// For any of the other decisions, which all ask for a reason.
pub fn decide_in(tab: BrowserTab, button: Str, verb: Str, reason: Str) {
  tab.click(button)
  tab.type(reason_field, reason)
  tab.click(verb)
}

// ## Refusals

pub const stale_look =
  "That wasn't saved, because this has changed since you opened it. Please check it and try again."

pub fn has_alert(tab: BrowserTab, words: Str) -> Bool {
  tab.texts(css("[role=alert]")).any(text => text.contains(words))
}
