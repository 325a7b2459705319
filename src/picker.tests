// Picking an offer's conditions by typing.
import test_tabs { BrowserTab, css }
import text_search
import unicode
import server/scenarios
import ../share/duty { Duty }
import ./account { joined }
import ./duties
import ./faculty { exams, spring }
import ./main { play }
import ./screens { Form, conditions_field, open_form }

with scenarios, test_tabs

// The titles that the picker lists. None of these duties has an offer.
fn search(tab: BrowserTab, typed: Str) -> List<Text> {
  tab.type(conditions_field, typed)
  tab.texts(css("[role=option]")).map(row => row.replace(" No offer", ""))
}

test "in every form, a duty's whole title lists it first, and Enter picks it" {
  play(() => {
    term = spring()
    _ = term.head.send(Server.duties.add(term.id, Duty { title: "Applied Ethics", hours: 10 }))
    tab = open_form(term, joined("Bo"), exams, each(Form.all))
    expect search(tab, "eth") == ["Applied Ethics", "Ethics"]
    expect search(tab, each("Ethics", "ethics")) == ["Ethics", "Applied Ethics"]
    tab.press("enter")
    expect tab.texts(css("form .pledge")) == ["I'll take Exams, if Ethics is covered."]
  })
}

// Few words, so that titles often contain each other. Two differ only in an accent.
table Word | spelling: Str {
  applied  | "Applied"
  ethics   | "Ethics"
  ethic    | "Ethic"
  accented | "Éthics"
  street   | "Straße"
}

type Typing = as_it_is | in_capitals | in_lower_case | with_a_space_after

test "any duty comes first for its whole title, and the other matches keep the board's order" (
  drawn: List<(Word, Word?)>,
  typing: Typing,
) {
  set_time_limit(5m)
  play(() => {
    term = spring()
    var titles: List<Text> = ["Ethics"]
    for (first, second) in drawn {
      title: Text = if second is some(word) {
        "{first.spelling} {word.spelling}"
      } else {
        first.spelling
      }

      if titles.has(title) or titles.size == 8 { continue }
      _ = term.head.send(Server.duties.add(term.id, Duty { title, hours: 10 }))
      titles.push(title)
    }

    tab = open_form(term, term.head, exams, :offer)
    everything = term.board().entries.map(entry => Text(entry.duty.title))
    for title in titles {
      typed: Text = match typing {
        :as_it_is => title
        :in_capitals => unicode.upper(title)
        :in_lower_case => unicode.lower(title)
        :with_a_space_after => "{title} "
      }

      others = everything.filter(other => other != title and text_search.contains(other, typed))
      expect search(tab, typed) == [title] + others
    }
  })
}
