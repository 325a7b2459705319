// Names and titles with characters that a font leaves blank.
import calls { Edit }
import test_tabs { css }
import server/scenarios { anonymous, checkpoint }
import ../share/duty { Duty }
import ./account { joined, mailed_code, signed_in }
import ./earlier_releases { fourth_release, play_after }
import ./faculty { TestTerm, library, spring }
import ./main { play }
import ./reset
import ./screens { board_page, duty_page }
import ./terms
import ./people

with scenarios, test_tabs

table Form   | opener: Str      | field: Str             | button: Str {
  own_name   | ""               | "As colleagues see it" | "Save name"
  invitation | "Invite someone" | "Their name"           | "Invite"
  new_duty   | "Add duties"     | "Title"                | "Add"
  edit_duty  | "Edit duty"      | "Title"                | "Save"
  new_term   | "Start a term"   | "Name"                 | "Start"
  term_name  | "Rename"         | "Name"                 | "Save"
}

// Every person's name, term's name and duty's title that's saved.
fn all_names(term: TestTerm) -> List<Text> {
  term.head.send(Server.people.list()).map(person => copy person.name)
    + term.head.send(Server.terms.list()).map(summary => copy summary.name)
    + term.board().entries.map(entry => Text(entry.duty.title))
}

test "each form refuses a blank character and says why, and takes an ordinary name" {
  set_time_limit(5m)
  play(() => {
    (term, ann, _, form) = (spring(), joined("Ann"), joined("Bo"), each(Form.all))
    tab = match form {
      :own_name => ann.open_tab("/account")
      :invitation => term.head.open_tab("/people")
      :new_duty | :term_name => board_page(term, term.head)
      :edit_duty => duty_page(term, term.head, library)
      :new_term => term.head.open_tab("/")
    }

    if form is not :own_name { tab.click(form.opener) }
    if form is :invitation { tab.type("Their email", "di@example.com") }
    if form is :new_duty { tab.type("Hours in the term", "10") }
    before = all_names(term)
    for text in ["Bo\u{2800}", "Bo\u{fffc}", "Bo\u{fff9}", "Bo\u{1}", "\u{2800}", "Logic\u{2800}"] {
      tab.type(form.field, text)
      tab.click(form.button)
      expect all_names(term) == before
      expect tab.texts(css("form .field-error, form .form-error"))
        == ["That has a character that can't be seen. Clear it and type it again, without pasting."]
    }

    ordinary = each("Zoë", "李明", "Ann O'Neil-Lee")
    tab.type(form.field, ordinary)
    tab.click(form.button)
    expect all_names(term).has(ordinary)
  })
}

test "those that are already saved open as they were, and stop no other change" {
  play_after(fourth_release, term => {
    since = checkpoint()
    anonymous().send(Server.reset.send_link("Ann@example.com"))
    anonymous().send(Server.reset.set_password(mailed_code("Ann", since), "a-password"))
    ann = signed_in("Ann")
    expect ann.send(Server.account.me()).name == "Bo\u{2800}"
    expect term.board().name == "Spring\u{fffc}"

    for duty in [2, 3] {
      tab = duty_page(term, term.head, duty)
      tab.click("Edit duty")
      tab.type("Hours in the term", "20")
      tab.click("Save")
      expect tab.count(css("dialog")) == 0
    }

    listed = [
      Duty { title: "Logic", hours: 10 },
      Duty { title: "Logic\u{2800}", hours: 20 },
      Duty { title: "Tea\u{1}", hours: 20 },
    ]
    expect term.board().entries.map(entry => copy entry.duty) == listed

    term.offer(ann, 2, [])
    term.adopt()
    _ = ann.send(Server.account.rename(Edit.of("Bo\u{2800}", "Bo\u{2800}")))
    _ = term.head.send(Server.terms.rename(term.id, Edit.of("Spring\u{fffc}", "Spring\u{fffc}")))
    term.head.send(Server.people.invite("Bo", "Bo@example.com", :lecturer))
    next = TestTerm { ..term, id: term.head.send(Server.terms.start("Spring", term.id)) }
    expect next.board().entries.map(entry => copy entry.duty) == listed
  })
}
