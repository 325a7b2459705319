// Titles and names that would look the same on the page.
import calls { Edit }
import server/scenarios
import ../share/duty { Duty }
import ./account { joined }
import ./faculty { autumn, logic }
import ./main { play }
import ./duties
import ./people
import ./term { Term }
import ./terms

with scenarios

test "an extra space doesn't make a new name, title or term" {
  play(() => {
    (term, ann) = (autumn(name: "Autumn 2027"), joined("ann"))
    _ = term.head.send(Server.duties.add(term.id, Duty { title: "Modal Logic", hours: 10 }))
    match each(0..3) {
      0 => expect ann.send(Server.account.rename(Edit.of("ann", "Head  of department"))) fails e
        and e.message.contains("already has that name")
      1 => expect term.head.send(Server.duties.add(term.id, Duty {
        title: "Modal  Logic",
        hours: 99,
      })) fails e and e.message.contains("already has a duty")
      else => expect term.head.send(Server.terms.start("Autumn  2027")) fails e
        and e.message.contains("already a term")
    }
  })
}

type Place = Int where 0 <= it < 100

// Each of these leaves a text looking as it did, apart from its capitals.
type Disguise = capital(Place) | gap(Gap) | hidden(Place, Invisible) | padding(Gap)

table Gap  | drawn: Str {
  two      | "  "
  tab      | "\t"
  new_line | "\n"
  no_break | "\u{a0}"
  thin     | "\u{2009}"
}

table Invisible | drawn: Str {
  soft_hyphen   | "\u{ad}"
  zero_width    | "\u{200b}"
  joiner        | "\u{200d}"
  direction     | "\u{200e}"
  selector      | "\u{fe0f}"
  order_mark    | "\u{feff}"
}

// Spells "Zoë van Dyk" another way. There are few enough disguises for it to fit any field.
fn disguised(disguises: [Disguise], splits_accent: Bool) -> Text {
  var parts = List<Text>()
  for letter in (if splits_accent { "Zoe\u{308} van Dyk" } else { "Zoë van Dyk" }).chars {
    parts.push("{letter}")
  }

  for disguise in disguises[..min(disguises.size, 20)] {
    match disguise {
      :capital(at) => parts[at % parts.size] = unicode.upper(parts[at % parts.size])
      :gap(gap) => if parts.find(" ") is some(at) { parts[at] = gap.drawn }
      :hidden(at, invisible) => parts.insert(at % (parts.size + 1), invisible.drawn)
      :padding(gap) => parts.push(gap.drawn)
    }
  }

  parts.join("")
}

test "no field takes a text that looks like one that's in use, and each takes any other" (
  disguises: List<Disguise>,
  splits_accent: Bool,
) {
  set_time_limit(5m)
  play(() => {
    (term, ann, used) = (autumn(), joined("ann"), "Zoë van Dyk")
    (head, listed) = (copy term.head, term.entry(logic).duty)
    head.send(Server.people.invite(used, "zoe@example.com", :lecturer))
    _ = head.send(Server.duties.add(term.id, Duty { title: used, hours: 10 }))
    _ = head.send(Server.terms.start(used))

    twin = disguised(disguises, splits_accent)
    for is_distinct in [false, true] {
      (one, two): (Text, Text) = if is_distinct { ("{twin} 1", "{twin} 2") } else { (twin, twin) }
      retitling = Edit.of(listed, Duty { ..listed, title: two })
      replies = [
        ann.post_call(Server.account.rename(Edit.of("ann", one))),
        head.post_call(Server.people.invite(two, "other@example.com", :lecturer)),
        head.post_call(Server.duties.add(term.id, Duty { title: one, hours: 10 })),
        head.post_call(Server.duties.change(term.id, logic, retitling)),
        head.post_call(Server.terms.start(one)),
        head.post_call(Server.terms.rename(term.id, Edit.of("Autumn", two))),
      ]

      for reply in replies {
        expect if is_distinct { reply.status() < 300 } else { reply.contains("already") }
      }
    }
  })
}

test "of all the characters, just the listed ones count as blank" {
  set_time_limit(2m)
  var found = List<Int>()
  for code in 0..=0x10ffff {
    letter = Char.of(code) else continue
    if has_blank("A{letter}B") { found.push(code) }
  }

  var listed = List<Int>()
  for (first, last) in [
    (0, 8), (0xe, 0x1f), (0x7f, 0x84), (0x86, 0x9f), (0x2800, 0x2800), (0xfff9, 0xfffc),
  ] {
    for code in first..=last { listed.push(code) }
  }

  expect found == listed
}

// The controls that are let through can't disguise a name either.
expect key("Ann\t\n\u{b}\u{c}\r\u{85}Lee\u{85}") == key("Ann Lee")

test "a duty that was saved with a twin can still be edited" {
  var saved = Term { name: "Autumn", last_duty_id: 2 }
  saved.duties[1] = Duty { title: "Modal Logic", hours: 10 }
  saved.duties[2] = Duty { title: "Modal  Logic", hours: 10 }
  saved.change_duty(2, Duty { ..saved.duty(2), hours: 20 })
  expect saved.duty(2).hours == 20
}
