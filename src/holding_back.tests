// Holding an offer back from an adoption.
import test_tabs { css }
import server/scenarios
import ./account { signed_in }
import ./faculty { TestTerm, ethics, logic }
import ./main { play_on }
import ./terms

with scenarios

// The last release that couldn't hold an offer back wrote these. Adoption 1 took Ann's Logic, and
// left Cy's Exams waiting for Library. Bo then offered Ethics, and Ann stood by for it.
const old_state_0: [u8] = embed "../test/third_release/state.0"
const old_state_1: [u8] = embed "../test/third_release/state.1"
const old_state_end: [u8] = embed "../test/third_release/state.end"

test "a term from before holding back opens as it was" with test_tabs {
  files: [(Str, [u8])] = [
    ("data/state.0", old_state_0),
    ("data/state.1", old_state_1),
    ("data/state.end", old_state_end),
  ]
  play_on(files, () => {
    head = signed_in("admin")
    term = TestTerm { id: head.send(Server.terms.list())[0].id, head }
    tab = term.head.open_tab("/terms/{term.id}")
    expect tab.texts(css("tbody tr")) == [
      "Ethics Course 10 Bo if Logic is covered 1 standby Can stand",
      "Exams Course 10 Cy if Library is covered Blocked",
      "Library Course 10 Make an offer No offer",
      "Logic Course 10 Ann with no conditions Adopted",
    ]
    expect term.entry(logic).adopted_in == 1 and term.board().offers_revision == 5
    expect term.entry(ethics).offer?.pledge.note == "Mornings"

    tab.click("History")
    expect tab.texts(css(".headline")) == [
      "Ann stood by for Ethics, with no conditions.",
      "Bo offered to take Ethics, if Logic is covered.",
      "Head of department adopted 1 offer, in adoption 1.",
      "Cy offered to take Exams, if Library is covered.",
      "Ann offered to take Logic, with no conditions.",
    ]
    expect tab.texts(css(".timeline h3, .timeline .list li")) == [
      "Adopted",
      "Logic Ann, with no conditions",
      "Left blocked",
      "Exams Cy, waiting for Library",
    ]
  })
}
