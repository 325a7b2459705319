import test_tabs { css }
import server/scenarios { anonymous }
import ../share/duty { Duty }
import ./account { joined, signed_in }
import ./faculty { TestTerm, autumn }
import ./main { play }
import ./duties

test "the head starts terms, and everyone sees them, newest first" with scenarios, test_tabs {
  play(() => {
    (head, ann) = (signed_in("admin").open_tab("/"), joined("ann").open_tab("/"))
    expect ann.is_visible("No terms yet") and not ann.is_visible("Start a term")
    for name in ["Autumn", "Spring"] {
      head.visit("/")
      head.click("Start a term")
      head.type("Name", name)
      head.click("Start")
    }

    ann.reload()
    expect ann.texts(css(".term-card h2")) == ["Spring", "Autumn"]
  })
}

test "only the head starts a term, and only under a new name" with scenarios {
  play(() => {
    head = signed_in("admin")
    _ = head.send(Server.terms.start("Autumn"))
    expect head.send(Server.terms.start(" AUTUMN")) fails e
      and e.message == "There's already a term with that name."
    expect joined("ann").send(Server.terms.start("Spring")) fails e and e.kind is :forbidden
    expect anonymous().send(Server.terms.list()) fails e and e.kind is :signed_out
  })
}

test "a term can start with another's duties, and be renamed" with scenarios {
  play(() => {
    earlier = autumn()
    spring = TestTerm { ..earlier, id: earlier.head.send(Server.terms.start("Next", earlier.id)) }
    expect spring.head.send(Server.terms.rename(spring.id, Edit.of("Next", "Autumn"))) fails _
    _ = spring.head.send(Server.terms.rename(spring.id, Edit.of("Next", "Spring")))
    expect spring.board().name == "Spring"
    expect spring.board().entries.map(entry => entry.duty.hours) == [20, 40, 80, 10, 160]
    expect spring.head.send(Server.duties.add(spring.id, Duty { title: "Tea", hours: 1 })) == 6
  })
}
