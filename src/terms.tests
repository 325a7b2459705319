import test_tabs { css }
import server/scenarios { anonymous }
import ../share/duty { Duty }
import ./account { joined, signed_in }
import ./faculty { TestTerm, autumn, logic, spring }
import ./main { play }
import ./duties

test "the head starts terms, and everyone sees them, newest first" with scenarios, test_tabs {
  play(() => {
    (head, ann) = (signed_in("admin").open_tab("/"), joined("ann").open_tab("/"))
    expect ann.is_visible("No terms yet") and not ann.is_visible("Start a term")
    for name in ["Autumn", "Spring"] {
      head.visit("/")
      head.click("Start a term")
      head.type("Name", name)
      head.click("Start")
    }

    ann.reload()
    expect ann.texts(css(".term-card h2")) == ["Spring", "Autumn"]
  })
}

test "only the head starts a term, and only under a new name" with scenarios {
  play(() => {
    head = signed_in("admin")
    _ = head.send(Server.terms.start("Autumn"))
    expect head.send(Server.terms.start(" AUTUMN")) fails e
      and e.message == "There's already a term with that name."
    expect joined("ann").send(Server.terms.start("Spring")) fails e and e.kind is :forbidden
    expect anonymous().send(Server.terms.list()) fails e and e.kind is :signed_out
  })
}

test "a term can start with another's duties, and be renamed" with scenarios {
  play(() => {
    earlier = autumn()
    next = TestTerm { ..earlier, id: earlier.head.send(Server.terms.start("Next", earlier.id)) }
    expect next.head.send(Server.terms.rename(next.id, Edit.of("Next", "Autumn"))) fails _
    _ = next.head.send(Server.terms.rename(next.id, Edit.of("Next", "Spring")))
    expect next.board().name == "Spring"
    expect next.board().entries.map(entry => entry.duty.hours) == [20, 40, 80, 10, 160]
    expect next.head.send(Server.duties.add(next.id, Duty { title: "Tea", hours: 1 })) == 6
  })
}

test "a term that's the same as a closed one has its duties, and nothing else of it"
    with scenarios, test_tabs {
  play(() => {
    (earlier, ann) = (spring(), joined("Ann"))
    earlier.offer(ann, logic, [])
    earlier.adopt()
    earlier.stand_by(joined("Bo"), logic, [])
    earlier.head.send(Server.terms.set_closed(earlier.id, true))
    tab = earlier.head.open_tab("/")
    tab.click("Start a term")
    tab.type("Name", "Summer")
    tab.type("Duties to start with", "The same as Spring")
    tab.click("Start")

    summer = TestTerm { ..earlier, id: earlier.head.send(Server.terms.list())[0].id }
    board = summer.board()
    expect board.name == "Summer" and not board.is_closed and summer.history().is_empty()
    expect tab.texts(css("tbody .row-link")) == ["Ethics", "Exams", "Library", "Logic"]
    expect board.entries.all(entry => entry.offer is none and entry.standbys.is_empty())
    summer.offer(joined("Cy"), logic, [])
    summer.adopt()
    expect summer.entry(logic).adopted_in == 1
    expect earlier.entry(logic).lecturer() == "Ann" and earlier.standing_by_for(logic) == ["Bo"]
  })
}
