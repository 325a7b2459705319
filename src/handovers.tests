// Bringing a standby in, and handing an adopted duty over.
import test_tabs { css }
import server/scenarios
import ./account { signed_in }
import ./faculty { TestTerm, ethics, exams, library, logic }
import ./main { play_on }
import ./terms

with scenarios

// The last release that had no standbys wrote these. Adoption 1 took Ann's Logic, and adoption 2
// took Bo's Ethics, which names Logic. Bo's offer for Exams waits for Library.
const old_state_0: [u8] = embed "../test/second_release/state.0"
const old_state_1: [u8] = embed "../test/second_release/state.1"
const old_state_end: [u8] = embed "../test/second_release/state.end"

test "a term from before standbys opens as it was" with test_tabs {
  files: [(Str, [u8])] = [
    ("data/state.0", old_state_0),
    ("data/state.1", old_state_1),
    ("data/state.end", old_state_end),
  ]
  play_on(files, () => {
    head = signed_in("admin")
    term = TestTerm { id: head.send(Server.terms.list())[0].id, head }
    tab = term.head.open_tab("/terms/{term.id}")
    expect tab.texts(css("tbody tr")) == [
      "Ethics Course 10 Bo if Logic is covered Adopted",
      "Exams Course 10 Bo if Library is covered Blocked",
      "Library Course 10 Make an offer No offer",
      "Logic Course 10 Ann with no conditions Adopted",
    ]
    expect [logic, ethics, exams, library].map(id => term.entry(id).adopted_in else 0)
      == [1, 2, 0, 0]
    expect term.entry(logic).offer?.pledge.note == "Mornings" and term.board().offers_revision == 5

    tab.click("History")
    expect tab.texts(css(".headline")) == [
      "Head of department adopted 1 offer, in adoption 2.",
      "Bo offered to take Exams, if Library is covered.",
      "Bo offered to take Ethics, if Logic is covered.",
      "Head of department adopted 1 offer, in adoption 1.",
      "Ann offered to take Logic, with no conditions.",
    ]
    expect tab.texts(css(".left li")) == ["Exams Bo, waiting for Library"]
  })
}
