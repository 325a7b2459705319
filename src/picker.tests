// Picking an offer's conditions by typing.
import test_tabs { BrowserTab, css }
import server/scenarios
import ../share/duty { Duty }
import ./account { joined }
import ./duties
import ./faculty { exams, spring }
import ./looks { Form, open_form }
import ./main { play }

with scenarios, test_tabs

// The titles that the picker lists. None of these duties has an offer.
fn search(tab: BrowserTab, typed: Str) -> List<Text> {
  tab.type("Only if these duties are covered", typed)
  tab.texts(css("[role=option]")).map(row => row.replace(" No offer", ""))
}

test "in every form, a duty's whole title lists it first, and Enter picks it" {
  play(() => {
    term = spring()
    _ = term.head.send(Server.duties.add(term.id, Duty { title: "Applied Ethics", hours: 10 }))
    tab = open_form(term, joined("Bo"), exams, each(Form.all))
    expect search(tab, "eth") == ["Applied Ethics", "Ethics"]
    expect search(tab, each("Ethics", "ethics")) == ["Ethics", "Applied Ethics"]
    tab.press("enter")
    expect tab.texts(css("form .pledge")) == ["I'll take Exams, if Ethics is covered."]
  })
}
